// Names for the birds and their country.
import random { Rng }
import ./bird { Bird, Name }
import ./look { Look }
import ./niche { Niche }
import ./wording { words }

table genus_words(niche: Niche) -> (Str, Str) {
  :spearer   => ("Hastaria", "Spearwick Pikelet Lancer Stabbern")
  :sifter    => ("Cribrella", "Ladler Sievewing Slopwit Skimple")
  :sweeper   => ("Verrula", "Scythel Swishank Sweepit Whiskit")
  :prober    => ("Limosuta", "Mudstitch Dibbler Bodkin Oozel")
  :diver     => ("Mergella", "Plummet Dunkard Sounder Plonk")
  :dabbler   => ("Natatula", "Puddock Dabbet Slubber Wallow")
  :stalker   => ("Raptella", "Snatcher Pouncel Harrow Reeve")
  :digger    => ("Fossoria", "Grubbin Mattock Delver Hoewit")
  :forager   => ("Granifraga", "Husker Chaffle Pipcrack Thresher")
  :gulper    => ("Baccivora", "Gulpet Plumgullet Figgin Gobbet")
  :peeler    => ("Pomiseca", "Rindle Parer Pippin Zester")
  :sipper    => ("Mellisorba", "Sipling Tippler Meadwing Dewsip")
  :hawker    => ("Ventivaga", "Flitter Gnatsnap Swoopit Skirl")
  :gleaner   => ("Culmicola", "Twitchet Stemwren Fidget Nitpick")
  :scavenger => ("Reliquaria", "Scrounge Mooch Ragpick Cadger")
}

// There are more of these than a bird has neighbors, so one is always free.
const spare_epithets: List<(Text, Text)> = [
  ("Common", "vulgaris"), ("Shy", "timida"), ("Wandering", "vagans"), ("Hermit", "solitaria"),
  ("Laughing", "ridens"), ("Northern", "borealis"), ("Southern", "australis"),
  ("Eastern", "orientalis"), ("Western", "occidentalis"), ("Doubtful", "dubia"),
  ("Forgotten", "oblita"), ("Evening", "vespertina"),
]

// A bird shares its noun with the rest of its genus. It's called after one of its own features, and
// if possible one that its forebear lacked.
pub fn name_for(
  look: Look,
  forebear: Look,
  niche: Niche,
  neighbors: [Bird],
  edit rng: Rng,
) -> Name {
  proved require neighbors.size < spare_epithets.size
  claim every bird in neighbors { bird.name.epithet != result.epithet }
  claim never panics

  spec taken = neighbors.map(bird => bird.name.epithet)
  prove any spare in spare_epithets { not taken.has(spare.0) } by {
    if every spare in spare_epithets { taken.has(spare.0) } {
      pigeonhole(spare_epithets, it => it.0, taken)
    }
  }

  (genus, nouns) = genus_words(niche)
  sister = neighbors.first_where(bird => bird.niche == niche)
  noun = sister?.name.noun else one_of(nouns, edit rng)

  features = look.features().sorted_by(feature => (feature.is_plain(), forebear.has(feature)))
  fitting = features.map(feature => ("{words(feature).epithet}", "{words(feature).latin}"))
  (epithet, species) = (fitting + spare_epithets).first_where(
    ((english, _)) => not neighbors.any(bird => bird.name.epithet == english)
  ) else panic("every epithet is taken")

  Name { epithet, noun, genus, species }
}

pub fn place_name(seed: u32) -> Text {
  var rng = random.stream(seed, 1)
  one_of("Om Vel Harr Quill Sil Thess Mar Eld Orr Fen Tarn Ys Wyth Cal Brann Lor", edit rng)
    + one_of("ery ow ith amere en ock avel ester oon adry ish ane", edit rng)
}

// One of these words, at random.
pub fn one_of(choices: Str, edit rng: Rng) -> Text {
  options = choices.split(' ').list()
  options[rng.below(options.size)]
}
