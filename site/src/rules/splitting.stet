// Chooses the question that best divides some birds.
import ./bird { Bird, all_look_different }
import ./look { Feature, Part }

// How many more birds fall on one side of the question than on the other.
pub spec fn imbalance(birds: [Bird], feature: Feature) -> Int {
  having = birds.count(bird => bird.look.has(feature))
  lacking = birds.size - having
  max(having, lacking) - min(having, lacking)
}

pub spec fn is_most_even(birds: [Bird], feature: Feature) -> Bool {
  every other: Feature { imbalance(birds, feature) <= imbalance(birds, other) }
}

// When two questions are equally even, the key asks the one that's earlier here. Shapes and
// patterns come before colors, which not everyone can tell apart.
const easiest_first: List<Feature> = Part.all
  .flat_map(part => part.forms())
  .sorted_by(feature => (feature.is_plain(), feature.part() is :plumage | :throat | :leg_color))

fn unevenness(birds: [Bird], feature: Feature) -> Int {
  claim result == imbalance(birds, feature)

  (2 * birds.count(bird => bird.look.has(feature)) - birds.size).abs()
}

pub fn most_even_feature(birds: [Bird]) -> Feature {
  claim is_most_even(birds, result)

  prove every feature: Feature { easiest_first.has(feature) }
  easiest_first.min_by(feature => unevenness(birds, feature)) else panic("there are no features")
}

// Some feature tells the first two birds apart, so the most even one can't leave a side empty.
pub proof fn leaves_birds_on_both_sides(birds: [Bird], feature: Feature) {
  require birds.size >= 2 and all_look_different(birds) and is_most_even(birds, feature)
  claim 0 < birds.count(bird => bird.look.has(feature)) < birds.size

  difference = birds[0].look.differences(birds[1].look)[0]
  prove 0 < birds.count(bird => bird.look.has(difference)) < birds.size
}
