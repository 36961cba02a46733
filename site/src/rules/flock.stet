// The twelve species on a plate, and their locks. Its parts grow, name and take in birds.
import json { Json }
import ./bird { Bird, Name, all_look_different, have_new_names, is_at_home, is_same_bird, looks_of }
import ./census { open_niches }
import ./crowding { Nest, admits_newcomer, avoids_catches, order_is_no_matter }
import ./elbow_room { differ_twice, max_rivals }
import ./evolution { Evolution }
import ./given_name { GivenName }
import ./kinship {
  have_new_looks, holds_for_fewer, keeps_family_rules, obeys, share_forebears, welcomes,
}
import ./last_resorts { last_resort_for_plate }
import ./look { Look, parts_unlike }
import ./made_up_names { are_well_named, is_well_named, name_for, stay_well_named }
import ./niche { Niche }
import ./pointers { goes_by_looks_alone, telling_features }
import ./ties { none_caught }

part flock/growing, flock/naming, flock/sending

pub const flock_size = 12

pub type Flock { pub readonly birds: List<Bird> }
  claim @birds.size == flock_size
  claim every i, bird in @birds { bird.number == i + 1 }
  // allow(slow-guard): there are only twelve birds to compare.
  claim all_look_different(@birds)

pub fn Flock.set_locked(edit self, number: Int, is_locked: Bool) {
  require 1 <= number <= flock_size
  claim every i, bird in old @birds {
    @birds[i] == if bird.number == number { Bird { ..bird, is_locked } } else { bird }
  }

  claim keeps_family_rules(old @birds, @birds, [])

  @birds[number - 1].is_locked = is_locked
}

pub Flock is Json
