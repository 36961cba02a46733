// Makes up names for the birds and their country.
import random { Rng }
import ./bird {
  Bird, Name, any_name_reads_like, blocks_from_afar, blocks_on_its_plate, is_unblocked,
}
import ./counting_epithets { some_spare_is_free }
import ./kinship { obeys }
import ./look { Feature }
import ./niche { Niche }
import ./pointers { telling_features }
import ./wording { words }

table genus_words(niche: Niche) -> (Str, Str) {
  :spearer   => ("Hastaria", "Spearwick Pikelet Lancer Stabbern")
  :sifter    => ("Cribrella", "Ladler Sievewing Slopwit Skimple")
  :sweeper   => ("Verrula", "Scythel Swishank Sweepit Whiskit")
  :prober    => ("Limosuta", "Mudstitch Dibbler Bodkin Oozel")
  :diver     => ("Mergella", "Plummet Dunkard Sounder Plonk")
  :dabbler   => ("Natatula", "Puddock Dabbet Slubber Wallow")
  :stalker   => ("Raptella", "Snatcher Pouncel Harrow Reeve")
  :digger    => ("Fossoria", "Grubbin Mattock Delver Hoewit")
  :forager   => ("Granifraga", "Husker Chaffle Pipcrack Thresher")
  :gulper    => ("Baccivora", "Gulpet Plumgullet Figgin Gobbet")
  :peeler    => ("Pomiseca", "Rindle Parer Pippin Zester")
  :sipper    => ("Mellisorba", "Sipling Tippler Meadwing Dewsip")
  :hawker    => ("Ventivaga", "Flitter Gnatsnap Swoopit Skirl")
  :gleaner   => ("Culmicola", "Twitchet Stemwren Fidget Nitpick")
  :scavenger => ("Reliquaria", "Scrounge Mooch Ragpick Cadger")
}

const plain_epithets: List<(Text, Text)> = [
  ("Common", "vulgaris"), ("Shy", "timida"), ("Wandering", "vagans"), ("Hermit", "solitaria"),
  ("Laughing", "ridens"), ("Northern", "borealis"), ("Southern", "australis"),
  ("Eastern", "orientalis"), ("Western", "occidentalis"), ("Doubtful", "dubia"),
  ("Forgotten", "oblita"), ("Evening", "vespertina"),
]

// A bird blocks four of these at most, as counting_epithets.stet shows.
const spare_epithets: List<(Text, Text)> = plain_epithets
  + eponyms("ley ton wick by ford mont ham worth field well bury dale combe stead")
  + eponyms("wood more den shaw thorpe gate low")

// Epithets that honor naturalists. Since 15 has no factor in common with 14 or 7, none is repeated.
fn eponyms(endings: Str) -> List<(Text, Text)> {
  starts = "Ains Bram Cress Dow Ells Farn Gar Hal Ives Kings Lang Mor Nor Pem Rad".split(' ').list()
  ends = endings.split(' ').list()
  surnames = List.filled_by(15 * ends.size, i => starts[i % 15] + ends[i % ends.size])
  surnames.map(surname => ("{surname}'s", "{surname.lower_ascii()}i"))
}

// Each bird that has just grown is named against its lookalike on the finished plate.
pub spec fn are_well_named(birds: [Bird], elsewhere: [Bird]) -> Bool {
  every bird in birds {
    bird.is_locked
      or ((any other in birds { other.look != bird.look })
        and is_well_named(bird, telling_features(bird.look, birds), birds, elsewhere))
  }
}

// Take any of the telling features. Either another bird blocks its epithet, or this one is named
// for a telling feature that's no plainer.
pub spec fn is_well_named(
  bird: Bird,
  telling: [Feature],
  birds: [Bird],
  elsewhere: [Bird],
) -> Bool {
  opaque
  every feature in telling {
    name = Name { ..bird.name, epithet: words(feature).epithet, species: words(feature).latin }
    (any other in birds { other.look != bird.look and blocks_on_its_plate(other, name) })
      or (any other in elsewhere { blocks_from_afar(other, name, bird.niche) })
      or any chosen in telling {
        bird.name.epithet == words(chosen).epithet
          and bird.name.species == words(chosen).latin
          and (feature.is_plain() or not chosen.is_plain())
      }
  }
}

pub proof fn stay_well_named(birds: [Bird], more: [Bird], elsewhere: [Bird]) {
  require every bird in birds { more.has(bird) }
  claim every bird: Bird {
    every telling: List<Feature> {
      if is_well_named(bird, telling, birds, elsewhere) {
        is_well_named(bird, telling, more, elsewhere)
      }
    }
  }
}

// A bird shares its noun with the rest of its genus. It's called after one of the telling features,
// and if possible one that its forebear lacked. If all of those are taken, it gets a spare epithet,
// since any other feature would mislead.
pub fn name_for(
  newcomer: Bird,
  telling: [Feature],
  neighbors: [Bird],
  elsewhere: [Bird],
  edit rng: Rng,
) -> Name {
  proved require 4 * (neighbors.size + elsewhere.size) < spare_epithets.size
  claim every bird in neighbors { bird.name.epithet != result.epithet }
  claim every bird in elsewhere {
    bird.niche != newcomer.niche or bird.name.epithet != result.epithet
  }

  claim every bird in neighbors + elsewhere { not any_name_reads_like(bird, result) }
  claim if obeys(:nouns, neighbors, elsewhere) {
    every bird in neighbors + elsewhere {
      bird.niche != newcomer.niche or bird.name.noun == result.noun
    }
  }

  claim if every bird in neighbors { bird.look != newcomer.look } {
    is_well_named(Bird { ..newcomer, name: result }, telling, neighbors, elsewhere)
  }

  claim never panics

  (genus, nouns) = genus_words(newcomer.niche)
  relatives = neighbors + elsewhere
  sister = relatives.first_where(bird => bird.niche == newcomer.niche)
  noun = sister?.name.noun else one_of(nouns, edit rng)

  features =
    telling.sorted_by(feature => (feature.is_plain(), newcomer.genus_forebear.has(feature)))
  fitting = features.map(feature => ("{words(feature).epithet}", "{words(feature).latin}"))
  proof some_spare_is_free(spare_epithets, noun, genus, relatives)
  (epithet, species) = (fitting + spare_epithets).first_where(
    it => is_unblocked(
      Name { epithet: it.0, noun, genus, species: it.1 },
      newcomer.niche,
      neighbors,
      elsewhere,
    )
  ) else panic("every epithet is taken")

  Name { epithet, noun, genus, species }
}

const stem_starts = "Om Vel Harr Quill Sil Thess Mar Eld Orr Fen Tarn Ys Wyth Cal Brann Lor"
const stem_ends = "ery ow ith amere en ock avel ester oon adry ish ane"

pub fn name_stem_from(seed: u32) -> Text {
  var rng = random.stream(seed, 1)
  one_of(stem_starts, edit rng) + one_of(stem_ends, edit rng)
}

pub const name_stems: List<Text> = stem_starts.split(' ')
  .list()
  .flat_map(start => stem_ends.split(' ').list().map(end => start + end))

// One of these words, at random.
pub fn one_of(choices: Str, edit rng: Rng) -> Text {
  options = choices.split(' ').list()
  options[rng.below(options.size)]
}
