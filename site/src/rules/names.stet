// Names for the birds and their country.
import random { Rng }
import ./bird { Bird, Name }
import ./look { Feature }
import ./niche { Niche }
import ./pointers { telling_features }
import ./wording { words }

table genus_words(niche: Niche) -> (Str, Str) {
  :spearer   => ("Hastaria", "Spearwick Pikelet Lancer Stabbern")
  :sifter    => ("Cribrella", "Ladler Sievewing Slopwit Skimple")
  :sweeper   => ("Verrula", "Scythel Swishank Sweepit Whiskit")
  :prober    => ("Limosuta", "Mudstitch Dibbler Bodkin Oozel")
  :diver     => ("Mergella", "Plummet Dunkard Sounder Plonk")
  :dabbler   => ("Natatula", "Puddock Dabbet Slubber Wallow")
  :stalker   => ("Raptella", "Snatcher Pouncel Harrow Reeve")
  :digger    => ("Fossoria", "Grubbin Mattock Delver Hoewit")
  :forager   => ("Granifraga", "Husker Chaffle Pipcrack Thresher")
  :gulper    => ("Baccivora", "Gulpet Plumgullet Figgin Gobbet")
  :peeler    => ("Pomiseca", "Rindle Parer Pippin Zester")
  :sipper    => ("Mellisorba", "Sipling Tippler Meadwing Dewsip")
  :hawker    => ("Ventivaga", "Flitter Gnatsnap Swoopit Skirl")
  :gleaner   => ("Culmicola", "Twitchet Stemwren Fidget Nitpick")
  :scavenger => ("Reliquaria", "Scrounge Mooch Ragpick Cadger")
}

// There are more of these than a bird has neighbors, so one is always free.
const spare_epithets: List<(Text, Text)> = [
  ("Common", "vulgaris"), ("Shy", "timida"), ("Wandering", "vagans"), ("Hermit", "solitaria"),
  ("Laughing", "ridens"), ("Northern", "borealis"), ("Southern", "australis"),
  ("Eastern", "orientalis"), ("Western", "occidentalis"), ("Doubtful", "dubia"),
  ("Forgotten", "oblita"), ("Evening", "vespertina"),
]

// Each bird that has just grown is named against its lookalike on the finished plate.
pub spec fn are_well_named(birds: [Bird]) -> Bool {
  every bird in birds {
    bird.is_locked
      or ((any other in birds { other.look != bird.look })
        and is_well_named(bird, telling_features(bird.look, birds), birds))
  }
}

// Take any of the telling features. Either another bird holds its epithet, or this one is named for
// a telling feature that's no plainer.
pub spec fn is_well_named(bird: Bird, telling: [Feature], birds: [Bird]) -> Bool {
  opaque
  every feature in telling {
    (any other in birds {
      other.look != bird.look and other.name.epithet == words(feature).epithet
    })
      or any chosen in telling {
        bird.name.epithet == words(chosen).epithet
          and bird.name.species == words(chosen).latin
          and (feature.is_plain() or not chosen.is_plain())
      }
  }
}

pub proof fn stay_well_named(birds: [Bird], more: [Bird]) {
  require every bird in birds { more.has(bird) }
  claim every bird: Bird {
    every telling: List<Feature> {
      if is_well_named(bird, telling, birds) { is_well_named(bird, telling, more) }
    }
  }
}

// A bird shares its noun with the rest of its genus. It's called after one of the telling features,
// and if possible one that its forebear lacked. If all of those are taken, it gets a spare epithet,
// since any other feature would mislead.
pub fn name_for(newcomer: Bird, telling: [Feature], neighbors: [Bird], edit rng: Rng) -> Name {
  proved require neighbors.size < spare_epithets.size
  claim every bird in neighbors { bird.name.epithet != result.epithet }
  claim if every bird in neighbors { bird.look != newcomer.look } {
    is_well_named(Bird { ..newcomer, name: result }, telling, neighbors)
  }

  claim never panics

  spec taken = neighbors.map(bird => bird.name.epithet)
  prove any spare in spare_epithets { not taken.has(spare.0) } by {
    if every spare in spare_epithets { taken.has(spare.0) } {
      pigeonhole(spare_epithets, it => it.0, taken)
    }
  }

  (genus, nouns) = genus_words(newcomer.niche)
  sister = neighbors.first_where(bird => bird.niche == newcomer.niche)
  noun = sister?.name.noun else one_of(nouns, edit rng)

  features =
    telling.sorted_by(feature => (feature.is_plain(), newcomer.genus_forebear.has(feature)))
  fitting = features.map(feature => ("{words(feature).epithet}", "{words(feature).latin}"))
  (epithet, species) = (fitting + spare_epithets).first_where(
    ((english, _)) => not neighbors.any(bird => bird.name.epithet == english)
  ) else panic("every epithet is taken")

  Name { epithet, noun, genus, species }
}

pub fn place_name(seed: u32) -> Text {
  var rng = random.stream(seed, 1)
  one_of("Om Vel Harr Quill Sil Thess Mar Eld Orr Fen Tarn Ys Wyth Cal Brann Lor", edit rng)
    + one_of("ery ow ith amere en ock avel ester oon adry ish ane", edit rng)
}

// One of these words, at random.
pub fn one_of(choices: Str, edit rng: Rng) -> Text {
  options = choices.split(' ').list()
  options[rng.below(options.size)]
}
