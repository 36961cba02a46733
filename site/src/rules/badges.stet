// The last resort for a plate with no locks: markings that give each bird a feature of its own.
import ./bird {
  Bird, all_look_different, are_all_kin, are_kin, have_new_looks, is_at_home, looks_of,
}
import ./elbow_room { differ_twice, is_crowded }
import ./habitat { Habitat }
import ./look { Breast, Feature, LegColor, Look }
import ./ties { none_caught }

// No way of feeding settles these parts.
const badges: List<Feature> = [
  :plumage(:russet), :plumage(:green), :plumage(:blue), :plumage(:violet), :plumage(:pink),
  :crest(:spike), :crest(:plumes), :crest(:fan), :crest(:curl),
  :throat(:scarlet), :throat(:golden), :throat(:black),
]

pub fn with_badges(birds: [Bird]) -> List<Bird> {
  proved require birds.size <= badges.size and every i, bird in birds { bird.number == i + 1 }
  claim result.size == birds.size
  claim every i, bird in birds { result[i] == Bird { ..bird, look: result[i].look } }
  claim every habitat: Habitat {
    every i, bird in birds {
      if is_at_home(bird, habitat) { is_at_home(result[i], habitat) }
    }
  }

  claim all_look_different(result)
  claim if are_kin(birds) { are_kin(result) }
  claim every a in result {
    every b in result { a.number == b.number or differ_twice(a.look, b.look) }
  }

  claim none_caught(looks_of(result))

  birds.map(bird => Bird { ..bird, look: badged(bird.look, bird.number - 1) })
}

// With other plates in the world, their birds may be in the way.
pub fn badged_apart(birds: [Bird], elsewhere: [Bird]) -> List<Bird>? {
  proved require birds.size <= badges.size and every i, bird in birds { bird.number == i + 1 }
  claim result is not none or not elsewhere.is_empty()
  claim if result is some(marked) {
    identical(marked, with_badges(birds))
      and have_new_looks(marked, elsewhere)
      and (not are_all_kin(birds, elsewhere) or are_all_kin(marked, elsewhere))
  }

  (marked, rivals) = (with_badges(birds), elsewhere.map(bird => bird.look))
  if marked.any(bird => is_crowded(bird.look, rivals)) { return none }
  marked
}

// The breast and the legs make a second difference between badges of the same part.
fn badged(look: Look, position: Int) -> Look {
  proved require 0 <= position < badges.size
  claim every i, badge in badges { result.has(badge) == (i == position) }

  (breast, leg_color) = (Breast.all[position % 4], LegColor.all[position / 4])
  var marked = Look { ..look, plumage: :sandy, crest: :bare, throat: :plain, breast, leg_color }
  marked.gain(badges[position])
  marked
}
