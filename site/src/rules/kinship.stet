// Why a plate's birds stay kin as they come and go.
import ./bird {
  Bird, all_share_nouns, are_all_kin, are_related, have_new_looks, have_new_names,
  have_own_epithets, is_one_family, looks_of, share_forebears, share_nouns,
}
import ./elbow_room { differ_twice, differences_are_mutual }
import ./look { Look }

pub proof fn welcomes(newcomer: Bird, living: [Bird], elsewhere: [Bird]) {
  require every other in living + elsewhere { differ_twice(newcomer.look, other.look) }
  claim if have_new_looks(living, elsewhere) { have_new_looks(living + [newcomer], elsewhere) }
  claim if are_all_kin(living, elsewhere)
      and every other in living + elsewhere { share_forebears(newcomer, other) } {
    are_all_kin(living + [newcomer], elsewhere)
  }

  differences_are_mutual()
}

pub proof fn holds_for_fewer(birds: [Bird], fewer: [Bird], elsewhere: [Bird]) {
  require every bird in fewer { birds.has(bird) }
  claim if have_new_looks(birds, elsewhere) { have_new_looks(fewer, elsewhere) }
  claim if are_all_kin(birds, elsewhere) { are_all_kin(fewer, elsewhere) }
  claim if all_share_nouns(birds, elsewhere) { all_share_nouns(fewer, elsewhere) }
  claim every look: Look { not looks_of(fewer).has(look) or looks_of(birds).has(look) }
}

// A bird is the same wherever it stands, and whether or not it's locked.
pub spec fn is_same_bird(a: Bird, b: Bird) -> Bool {
  a == Bird { ..b, number: a.number, is_locked: a.is_locked }
}
