// What it takes for a new species to be clear of the others.
import ./look { Look, Part, parts_unlike }
import ./ties { makes_a_catch }

// A newcomer's rivals are its parent and the other 71 birds of a full world.
pub const max_rivals = 72

// No way of feeding settles these parts.
pub const unsettled: List<Part> = [:plumage, :crest, :throat, :breast, :leg_color]

pub spec fn differ_twice(a: Look, b: Look) -> Bool { parts_unlike(a, b) >= 2 }

pub proof fn differences_are_mutual() {
  claim every a: Look {
    every b: Look {
      differ_twice(a, b) == differ_twice(b, a) and not differ_twice(a, a)
    }
  }
}

pub fn is_crowded(look: Look, rivals: [Look]) -> Bool {
  claim result == any rival in rivals { not differ_twice(look, rival) }

  rivals.any(rival => look.differences(rival).size < 2)
}

// The neighbors share its plate. Birds that live elsewhere can crowd it, but can't catch it.
pub spec fn fits_in(look: Look, parent: Look, neighbors: [Look], elsewhere: [Look]) -> Bool {
  differ_twice(look, parent)
    and not makes_a_catch(look, neighbors)
    and (every other in neighbors { differ_twice(look, other) })
    and every other in elsewhere { differ_twice(look, other) }
}

pub spec fn varies_only_in(parts: [Part], a: Look, b: Look) -> Bool {
  every part: Part { parts.has(part) or a.feature(part) == b.feature(part) }
}
