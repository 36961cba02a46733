// What holds of a whole world's birds, and why a change to one plate keeps it so.
import ./bird {
  Bird, all_share_nouns, are_all_kin, are_related, have_new_looks, have_new_names,
  have_own_epithets, is_one_family, looks_of, names_agree, share_forebears, share_nouns,
}
import ./elbow_room { differ_twice, differences_are_mutual }
import ./flock { flock_size }
import ./look { Look }
import ./place { Place }

pub spec fn all_names_agree(places: [Place]) -> Bool {
  every here in places {
    every there in places { names_agree(here.flock.birds, there.flock.birds) }
  }
}

pub spec fn is_a_family(places: [Place]) -> Bool {
  every here in places {
    have_own_epithets(here.flock.birds) and every there in places {
      are_related(here.flock.birds, there.flock.birds)
        and share_nouns(here.flock.birds, there.flock.birds)
    }
  }
}

pub spec fn all_birds(places: [Place]) -> [Bird] {
  opaque

  claim identical(result, places.flat_map(place => place.flock.birds))
  claim result.size == flock_size * places.size
  claim every bird: Bird {
    result.has(bird) == any place in places { place.flock.birds.has(bird) }
  }

  if places.is_empty() { [] } else { places[0].flock.birds + all_birds(places[1..]) }
}

pub spec fn all_besides(places: [Place], position: Int) -> [Bird] {
  opaque

  require 0 <= position < places.size
  claim result.size == flock_size * (places.size - 1)
  claim every bird in result {
    any i, place in places { i != position and place.flock.birds.has(bird) }
  }

  claim every i, place in places {
    i == position or every bird in place.flock.birds { result.has(bird) }
  }

  all_birds(places[..position]) + all_birds(places[position + 1..])
}

pub proof fn welcomes(newcomer: Bird, living: [Bird], elsewhere: [Bird]) {
  require every other in living + elsewhere { differ_twice(newcomer.look, other.look) }
  claim if have_new_looks(living, elsewhere) { have_new_looks(living + [newcomer], elsewhere) }
  claim if are_all_kin(living, elsewhere)
      and every other in living + elsewhere { share_forebears(newcomer, other) } {
    are_all_kin(living + [newcomer], elsewhere)
  }

  differences_are_mutual()
}

pub proof fn holds_for_fewer(birds: [Bird], fewer: [Bird], elsewhere: [Bird]) {
  require every bird in fewer { birds.has(bird) }
  claim if have_new_looks(birds, elsewhere) { have_new_looks(fewer, elsewhere) }
  claim if are_all_kin(birds, elsewhere) { are_all_kin(fewer, elsewhere) }
  claim if all_share_nouns(birds, elsewhere) { all_share_nouns(fewer, elsewhere) }
  claim every look: Look { not looks_of(fewer).has(look) or looks_of(birds).has(look) }
}

spec fn all_live_in(birds: [Bird], places: [Place]) -> Bool {
  every bird in birds {
    any place in places { place.flock.birds.has(bird) }
  }
}

// From the world to some of its birds.
pub proof fn holds_among(places: [Place], elsewhere: [Bird]) {
  require all_live_in(elsewhere, places) and all_names_agree(places)
  claim names_agree(elsewhere, elsewhere)
  claim every place in places { names_agree(place.flock.birds, elsewhere) }
  claim if is_a_family(places) {
    is_one_family([], elsewhere) and all_share_nouns([], elsewhere)
  }

  claim if is_a_family(places) {
    every place in places {
      is_one_family(place.flock.birds, elsewhere) and all_share_nouns(place.flock.birds, elsewhere)
    }
  }
}

// From a plate that has grown around the birds that it `kept`, back to the world.
pub proof fn holds_after_growth(places: [Place], position: Int, kept: [Bird], elsewhere: [Bird]) {
  require 0 <= position < places.size

  spec birds = places[position].flock.birds

  require every i, place in places {
    i == position or every bird in place.flock.birds { elsewhere.has(bird) }
  }

  require names_agree(kept, kept)
    and names_agree(kept, elsewhere)
    and names_agree(elsewhere, elsewhere)
  require every bird in birds { not bird.is_locked or kept.has(bird) }
  require have_new_looks(birds, elsewhere) and have_new_names(birds, elsewhere)

  claim all_names_agree(places)
  claim if is_one_family(birds, elsewhere)
      and all_share_nouns(birds, elsewhere)
      and every i, place in places { i == position or have_own_epithets(place.flock.birds) } {
    is_a_family(places)
  }

  differences_are_mutual()
  prove names_agree(birds, birds)
  prove names_agree(birds, elsewhere)
  prove names_agree(elsewhere, birds)
  prove if is_one_family(birds, elsewhere) {
    are_related(birds, birds) and are_related(elsewhere, birds)
  }
}

// A bird is the same wherever it stands, and whether or not it's locked.
pub spec fn is_same_bird(a: Bird, b: Bird) -> Bool {
  a == Bird { ..b, number: a.number, is_locked: a.is_locked }
}

spec fn is_known_in(places: [Place], bird: Bird) -> Bool {
  any place in places {
    any other in place.flock.birds { is_same_bird(bird, other) }
  }
}

pub proof fn holds_without_growth(before: [Place], after: [Place]) {
  require all_names_agree(before)
  require every place in after {
    every bird in place.flock.birds { is_known_in(before, bird) }
  }

  claim all_names_agree(after)
  claim if is_a_family(before) and every place in after { have_own_epithets(place.flock.birds) } {
    is_a_family(after)
  }
}
