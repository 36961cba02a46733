// A bird is caught if it has no feature that all of its nearest birds lack. No pointer can then
// rule them all out.
import ./look { Look, Part, parts_unlike }

pub spec fn is_among_nearest(candidate: Look, look: Look, plate: [Look]) -> Bool {
  candidate != look and every other in plate {
    other == look or parts_unlike(look, candidate) <= parts_unlike(look, other)
  }
}

// Those of the catchers that are nearest to the look have all of its features between them.
pub spec fn is_caught_by(catchers: [Look], look: Look, plate: [Look]) -> Bool {
  every part: Part {
    any catcher in catchers {
      is_among_nearest(catcher, look, plate) and catcher.has(look.feature(part))
    }
  }
}

pub spec fn is_caught(look: Look, plate: [Look]) -> Bool { is_caught_by(plate, look, plate) }

pub spec fn none_caught(plate: [Look]) -> Bool {
  every look in plate { not is_caught(look, plate) }
}

// Nobody is caught, except a locked bird whose locked nearest birds catch it by themselves.
pub spec fn only_locks_catch(plate: [Look], locked: [Look]) -> Bool {
  every look in plate {
    not is_caught(look, plate) or (locked.has(look) and is_caught_by(locked, look, plate))
  }
}

// The newcomer would be caught itself, or would leave a neighbor caught that wasn't before.
pub spec fn makes_a_catch(newcomer: Look, neighbors: [Look]) -> Bool {
  plate = neighbors + [newcomer]
  is_caught(newcomer, plate)
    or any look in neighbors { is_caught(look, plate) and not is_caught(look, neighbors) }
}

pub fn would_catch(newcomer: Look, neighbors: [Look]) -> Bool {
  claim result == makes_a_catch(newcomer, neighbors)

  plate = neighbors + [newcomer]
  not stands_out(newcomer, plate)
    or neighbors.any(look => not stands_out(look, plate) and stands_out(look, neighbors))
}

pub fn stands_out(look: Look, plate: [Look]) -> Bool {
  claim result == not is_caught(look, plate)

  nearest = nearest_to(look, plate)
  Part.all.any(part => not nearest.any(other => other.has(look.feature(part))))
}

fn nearest_to(look: Look, plate: [Look]) -> List<Look> {
  claim every other: Look {
    result.has(other) == (plate.has(other) and is_among_nearest(other, look, plate))
  }

  others = plate.filter(other => other != look)
  fewest = others.map(other => look.differences(other).size).min()
  others.filter(other => look.differences(other).size == fewest)
}
