// Why a change to one plate keeps what holds of a whole world's birds.
part of world

spec fn all_birds(places: [Place]) -> [Bird] {
  opaque

  claim identical(result, places.flat_map(place => place.flock.birds))
  claim result.size == flock_size * places.size
  claim every bird: Bird {
    result.has(bird) == any place in places { place.flock.birds.has(bird) }
  }

  if places.is_empty() { [] } else { places[0].flock.birds + all_birds(places[1..]) }
}

spec fn all_besides(places: [Place], position: Int) -> [Bird] {
  opaque

  require 0 <= position < places.size
  claim result.size == flock_size * (places.size - 1)
  claim every bird in result {
    any i, place in places { i != position and place.flock.birds.has(bird) }
  }

  claim every i, place in places {
    i == position or every bird in place.flock.birds { result.has(bird) }
  }

  all_birds(places[..position]) + all_birds(places[position + 1..])
}

spec fn all_live_in(birds: [Bird], places: [Place]) -> Bool {
  every bird in birds {
    any place in places { place.flock.birds.has(bird) }
  }
}

// From the world to some of its birds.
proof fn holds_among(places: [Place], elsewhere: [Bird]) {
  require all_live_in(elsewhere, places) and reading_follows_looks_throughout(places)
  claim reading_follows_looks_between(elsewhere, elsewhere)
  claim every place in places { reading_follows_looks_between(place.flock.birds, elsewhere) }
  claim if is_one_family(places) {
    every rule: FamilyRule {
      obeys(rule, [], elsewhere)
        and every place in places { obeys(rule, place.flock.birds, elsewhere) }
    }
  }
}

// From a plate that has grown around the birds that it `kept`, back to the world.
proof fn holds_after_growth(places: [Place], position: Int, kept: [Bird], elsewhere: [Bird]) {
  require 0 <= position < places.size

  spec birds = places[position].flock.birds

  require every i, place in places {
    i == position or every bird in place.flock.birds { elsewhere.has(bird) }
  }

  require reading_follows_looks_between(kept, kept)
    and reading_follows_looks_between(kept, elsewhere)
    and reading_follows_looks_between(elsewhere, elsewhere)
  require every bird in birds { not bird.is_locked or kept.has(bird) }
  require have_new_looks(birds, elsewhere) and have_new_names(birds, elsewhere)

  claim reading_follows_looks_throughout(places)
  claim if (every rule: FamilyRule { obeys(rule, birds, elsewhere) })
      and every i, place in places { i == position or obeys(:epithets, place.flock.birds, []) } {
    is_one_family(places)
  }

  differences_are_mutual()
  prove reading_follows_looks_between(birds, birds)
  prove reading_follows_looks_between(birds, elsewhere)
  prove reading_follows_looks_between(elsewhere, birds)
}

spec fn is_known_in(places: [Place], bird: Bird) -> Bool {
  any place in places {
    any other in place.flock.birds { is_same_bird(bird, other) }
  }
}

proof fn holds_without_growth(before: [Place], after: [Place]) {
  require reading_follows_looks_throughout(before)
  require every place in after {
    every bird in place.flock.birds { is_known_in(before, bird) }
  }

  claim reading_follows_looks_throughout(after)
  claim if is_one_family(before)
      and every place in after { obeys(:epithets, place.flock.birds, []) } {
    is_one_family(after)
  }
}
