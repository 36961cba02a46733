// A bird is caught if it has no feature that all of its nearest birds lack. No pointer can then
// rule them all out.
import ./look { Look, Part, parts_unlike }

pub spec fn is_among_nearest(candidate: Look, look: Look, plate: [Look]) -> Bool {
  candidate != look and every other in plate {
    other == look or parts_unlike(look, candidate) <= parts_unlike(look, other)
  }
}

// Those of the catchers that are nearest to the look have all of its features between them.
pub spec fn is_caught_by(catchers: [Look], look: Look, plate: [Look]) -> Bool {
  every part: Part {
    any catcher in catchers {
      is_among_nearest(catcher, look, plate) and catcher.has(look.feature(part))
    }
  }
}

pub spec fn is_caught(look: Look, plate: [Look]) -> Bool { is_caught_by(plate, look, plate) }

// Nobody is caught, except a locked bird whose locked nearest birds catch it by themselves.
pub spec fn only_locks_catch(plate: [Look], locked: [Look]) -> Bool {
  every look in plate {
    not is_caught(look, plate) or (locked.has(look) and is_caught_by(locked, look, plate))
  }
}
