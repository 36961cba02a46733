// What's proved of a whole plate, given that each newcomer fits in if any look would.
import ./elbow_room { fits_in }
import ./habitat { Habitat }
import ./look { Look }
import ./niche { Niche, suits }
import ./ties { is_among_nearest, only_locks_catch }

// Where a new species is to grow.
pub spec data Nest { parent: Look, niche: Niche, neighbors: [Look] }

pub spec fn has_room(nest: Nest, habitat: Habitat, elsewhere: [Look]) -> Bool {
  opaque
  any look: Look {
    suits(look, nest.niche, habitat) and fits_in(look, nest.parent, nest.neighbors, elsewhere)
  }
}

// Some of these birds, with those elsewhere, would leave a new species no look at all. No such
// plate is known.
spec fn is_overcrowded(plate: [Look], habitat: Habitat, elsewhere: [Look]) -> Bool {
  any nest: Nest {
    not has_room(nest, habitat, elsewhere) and every look in nest.neighbors { plate.has(look) }
  }
}

pub spec fn avoids_catches(
  plate: [Look],
  locked: [Look],
  habitat: Habitat,
  elsewhere: [Look],
) -> Bool {
  opaque
  only_locks_catch(plate, locked) or is_overcrowded(plate, habitat, elsewhere)
}

pub proof fn admits_newcomer(look: Look, nest: Nest, habitat: Habitat, elsewhere: [Look]) {
  require fits_in(look, nest.parent, nest.neighbors, elsewhere)
    or not has_room(nest, habitat, elsewhere)
  claim every locked: List<Look> {
    if avoids_catches(nest.neighbors, locked, habitat, elsewhere) {
      avoids_catches(nest.neighbors + [look], locked, habitat, elsewhere)
    }
  }
}

pub proof fn order_is_no_matter(
  a: [Look],
  b: [Look],
  locked: [Look],
  habitat: Habitat,
  elsewhere: [Look],
) {
  require every look: Look { a.has(look) == b.has(look) }
  claim if avoids_catches(a, locked, habitat, elsewhere) {
    avoids_catches(b, locked, habitat, elsewhere)
  }

  prove every look: Look {
    every other: Look {
      is_among_nearest(other, look, a) == is_among_nearest(other, look, b)
    }
  }

  prove if only_locks_catch(a, locked) { only_locks_catch(b, locked) }
}
