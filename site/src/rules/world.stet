// All of a person's places, and the changes that she can make to them. Its parts rename a bird and
// open a save. A `position` counts the places from 0, and a plate's number from 1.
import json { Json }
import random
import ./bird {
  Bird, are_reading_twins, given_name_reads_badly, has_a_reading_twin, has_an_invisible_name,
  have_new_names, is_same_bird, looks_of, reading_follows_looks_between,
  reading_follows_looks_but_for_twins, reads_like_no_other_bird, shown_name_of,
  spelling_follows_looks_between,
}
import ./elbow_room { differences_are_mutual }
import ./evolution { Evolution }
import ./flock { can_take_in, flock_size, has_taken_in }
import ./given_name { GivenName, seen, shows, tidy }
import ./habitat { Habitat }
import ./kinship { FamilyRule, have_new_looks, obeys }
import ./look { Look }
import ./made_up_names { name_for, name_stem_from, name_stems }
import ./place { Place, has_evolved_in, keeps_locked_birds, keeps_names_and_ancestor }

part world/lemmas, world/opening, world/renaming

pub const max_places = 6

pub type World { pub readonly places: List<Place> }
  claim 1 <= @places.size <= max_places
  claim have_one_ancestor(@places)
  claim reading_follows_looks_throughout(@places)

pub fn World.new(habitat: Habitat, seed: u32) -> World {
  claim is_one_family(result.places)

  World { places: [Place(habitat, seed)] }
}

// What she sees: a name never stands for two birds, a bird never has two names, and none of her
// names is invisible.
pub proof fn shows_one_name_for_each_look(world: World) {
  claim every a in all_birds(world.places) {
    every b in all_birds(world.places) {
      if a.look == b.look {
        a.shown_name() == b.shown_name()
      } else {
        seen(a.shown_name()) != seen(b.shown_name())
      }
    }
  }

  claim every bird in all_birds(world.places) { not has_an_invisible_name(bird) }
}

pub fn World.move_to(edit self, position: Int, habitat: Habitat) {
  require 0 <= position < @places.size
  claim changes_only(position, old self, self)
  claim if is_one_family(old @places) { is_one_family(@places) }
  claim if habitat == old @places[position].run.habitat {
    self == old self
  } else {
    has_regrown(position, habitat, old self, self)
  }

  claim terminates
  claim never panics except [evolution.pick]

  elsewhere = birds_besides(@places, position)
  @places[position].move_to(habitat, elsewhere)
  proof if habitat != old @places[position].run.habitat {
    holds_among(old @places, elsewhere)
    holds_after_growth(@places, position, old @places[position].flock.birds, elsewhere)
  }
}

pub fn World.regrow(edit self, position: Int, seed: u32) {
  require 0 <= position < @places.size
  claim changes_only(position, old self, self)
  claim if is_one_family(old @places) { is_one_family(@places) }
  claim has_regrown(position, old @places[position].run.habitat, old self, self)
  claim terminates
  claim never panics except [evolution.pick]

  elsewhere = birds_besides(@places, position)
  @places[position].regrow(seed, elsewhere)
  proof holds_among(old @places, elsewhere)
  proof holds_after_growth(@places, position, old @places[position].flock.birds, elsewhere)
}

pub fn World.set_locked(edit self, position: Int, number: Int, is_locked: Bool) {
  require 0 <= position < @places.size and 1 <= number <= flock_size
  claim every i, bird in old @places[position].flock.birds {
    @places[position].flock.birds[i]
      == if bird.number == number { Bird { ..bird, is_locked } } else { bird }
  }

  claim changes_only(position, old self, self)
  claim if is_one_family(old @places) { is_one_family(@places) }

  @places[position].flock.set_locked(number, is_locked)
  proof holds_without_growth(old @places, @places)
}

pub fn World.unlock_all(edit self, position: Int) {
  require 0 <= position < @places.size
  claim changes_only(position, old self, self)
  claim if is_one_family(old @places) { is_one_family(@places) }

  @places[position].unlock_all()
  proof holds_without_growth(old @places, @places)
}

pub fn World.name_place(edit self, position: Int, name: Str) {
  require 0 <= position < @places.size
  claim changes_only(position, old self, self)
  claim if is_one_family(old @places) { is_one_family(@places) }

  @places[position].given_name = name
}

pub fn World.add_place(edit self, habitat: Habitat, seed: u32, given_name: Str = "") {
  claim if is_one_family(old @places) { is_one_family(@places) }
  spec count = old @places.size
  claim if count == max_places {
    self == old self
  } else {
    @places.size == count + 1
      and identical(@places[..count], old @places[..])
      and has_evolved_in(@places[count], habitat, all_birds(old @places))
      and @places[count].given_name == given_name
      and every other in old @places { other.name_stem != @places[count].name_stem }
  }

  claim terminates
  claim never panics except [evolution.pick]

  if @places.size == max_places { return }
  run = Evolution { ancestor: @places[0].run.ancestor, habitat, seed }
  elsewhere = birds_of(@places)
  proof holds_among(@places, elsewhere)
  @places.push(Place.among(elsewhere, run, @unused_stem(seed), given_name))
  proof holds_after_growth(@places, @places.size - 1, [], elsewhere)
}

// This also passes over a stem that she has copied into a name of her own.
fn World.unused_stem(self, seed: u32) -> Text {
  claim every place in @places { place.name_stem != result }

  free = ([name_stem_from(seed)] + name_stems).filter(
    stem => not @places.any(it => it.name_stem == stem)
  )
  free.first_where(stem => not @places.any(it => it.given_name.contains(stem))) else free[0]
}

pub fn World.remove_place(edit self, position: Int) {
  require 0 <= position < @places.size
  claim if is_one_family(old @places) { is_one_family(@places) }
  spec before = old @places
  claim if before.size == 1 {
    @places == before
  } else {
    @places == before[..position] + before[position + 1..]
  }

  if @places.size > 1 { _ = @places.remove(position) }
}

pub fn World.send(edit self, from: Int, number: Int, to: Int) {
  require 0 <= from < @places.size and 1 <= number <= flock_size and 0 <= to < @places.size
  claim if is_one_family(old @places) { is_one_family(@places) }
  claim @places.size == old @places.size
  claim every i, place in old @places { i == from or i == to or @places[i] == place }
  spec sent = old @places[from].flock.birds[number - 1]
  claim if can_take_in(old @places[to].flock.birds, sent) {
    has_taken_in(old @places[to].flock.birds, @places[to].flock.birds, sent)
      and every i, bird in old @places[from].flock.birds {
        @places[from].flock.birds[i] == Bird { ..bird, is_locked: bird.is_locked or bird == sent }
      }
  } else {
    self == old self
  }

  visitor = copy @places[from].flock.birds[number - 1]
  if @places[to].flock.obstacle_to(visitor) is not none { return }
  @set_locked(from, number, true)
  spec locked = @places
  @places[to].flock.take_in(visitor)
  proof holds_without_growth(locked, @places)
}

// A locked bird has to stay a cousin of the rest, so its ancestor can't be replaced.
pub fn World.start_new_family(edit self, seed: u32) {
  claim @places.size == old @places.size
  claim if any place in old @places { place.flock.birds.any(bird => bird.is_locked) } {
    self == old self
  } else {
    are_fresh_copies(@places, old @places)
  }

  claim terminates
  claim never panics except [evolution.pick]

  if not @plates_with(bird => bird.is_locked).is_empty() { return }
  var fresh = World(@places[0].run.habitat, seed)
  fresh.name_place(0, @places[0].given_name)
  for position in 1..@places.size {
    invariant fresh.places.size == position and are_fresh_copies(fresh.places, @places)

    place = @places[position]
    fresh.add_place(place.run.habitat, seed +% u32(position), given_name: place.given_name)
  }

  self = fresh
}

// A place by itself needs no number.
pub fn World.plate_heading(self, position: Int) -> Text? {
  if @places.size > 1 { "Plate {position + 1}" } else { none }
}

pub fn World.other_plates(self, bird: Bird, position: Int) -> List<Int> {
  claim every number in result { 1 <= number <= @places.size }
  claim every i, place in @places {
    result.has(i + 1)
      == (i != position and any other in place.flock.birds { other.look == bird.look })
  }

  @plates_with(other => other.look == bird.look).filter(number => number - 1 != position)
}

// The numbers of the plates that have such a bird.
pub fn World.plates_with(self, is_wanted: fn(Bird) -> Bool) -> List<Int> {
  List
    .filled_by(@places.size, i => i + 1)
    .filter(number => @places[number - 1].flock.birds.any(bird => is_wanted(bird)))
}

fn birds_of(places: [Place]) -> List<Bird> {
  claim identical(result[..], all_birds(places))

  places.flat_map(place => place.flock.birds)
}

fn birds_besides(places: [Place], position: Int) -> List<Bird> {
  proved require 0 <= position < places.size
  claim identical(result[..], all_besides(places, position))

  birds_of(places[..position]) + birds_of(places[position + 1..])
}

spec fn reading_follows_looks_throughout(places: [Place]) -> Bool {
  every here in places {
    every there in places {
      reading_follows_looks_between(here.flock.birds, there.flock.birds)
    }
  }
}

// This isn't a claim on World, which would have a save refused for failing it. Each change claims
// to keep it instead.
spec fn is_one_family(places: [Place]) -> Bool {
  every rule: FamilyRule {
    every here in places {
      every there in places { obeys(rule, here.flock.birds, there.flock.birds) }
    }
  }
}

spec fn have_one_ancestor(places: [Place]) -> Bool {
  every place in places { place.run.ancestor == places[0].run.ancestor }
}

spec fn changes_only(position: Int, before: World, after: World) -> Bool {
  after.places.size == before.places.size
    and every i, place in before.places { i == position or after.places[i] == place }
}

spec fn has_regrown(position: Int, habitat: Habitat, before: World, after: World) -> Bool {
  require 0 <= position < before.places.size and position < after.places.size

  (was, now) = (before.places[position], after.places[position])
  keeps_locked_birds(was, now)
    and keeps_names_and_ancestor(was, now)
    and has_evolved_in(now, habitat, all_besides(before.places, position))
}

// Each place has grown again with its dials and its given name, among those that come before it.
spec fn are_fresh_copies(places: [Place], originals: [Place]) -> Bool {
  is_one_family(places) and places.size <= originals.size and every i, place in places {
    has_evolved_in(place, originals[i].run.habitat, all_birds(places[..i]))
      and place.given_name == originals[i].given_name
  }
}
