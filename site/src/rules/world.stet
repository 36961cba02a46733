// All of a person's places. A `position` counts them from 0, and a plate's number from 1.
import json { Json }
import ./bird { Bird, goes_by, has_an_invisible_name, looks_of, shown_name_of }
import ./evolution { Evolution }
import ./flock { can_take_in, flock_size, has_taken_in }
import ./given_name { GivenName, seen, shows, tidy }
import ./habitat { Habitat }
import ./kinship {
  all_besides, all_birds, all_names_agree, holds_after_growth, holds_among, holds_without_growth,
  is_a_family,
}
import ./look { Look }
import ./mending { are_mended_copies, mended, spellings_agree }
import ./names { name_stem_from, name_stems }
import ./place { Place, has_evolved_in, keeps_locked_birds, keeps_names_and_ancestor }

pub const max_places = 6

pub type World { pub readonly places: List<Place> }
  claim 1 <= @places.size <= max_places
  claim have_one_ancestor(@places)
  claim all_names_agree(@places)

pub fn World.new(habitat: Habitat, seed: u32) -> World {
  claim is_a_family(result.places)

  World { places: [Place(habitat, seed)] }
}

// What she sees: a name never stands for two birds, a bird never has two names, and none of her
// names is invisible.
pub proof fn shows_one_name_for_each_look(world: World) {
  claim every a in all_birds(world.places) {
    every b in all_birds(world.places) {
      if a.look == b.look {
        a.shown_name() == b.shown_name()
      } else {
        seen(a.shown_name()) != seen(b.shown_name())
      }
    }
  }

  claim every bird in all_birds(world.places) { not has_an_invisible_name(bird) }
}

// The browser may still hold a single place, from before there were worlds.
pub fn from_storage(text: Str) -> World? {
  if json.try_decode<World>(text) is some(world) { return world }
  world_of([try json.try_decode<Place>(text)])
}

// Whatever is read from a file or from the browser has to pass this.
fn world_of(places: [Place]) -> World? {
  claim match result {
    some(world) => is_acceptable(places) and are_mended_copies(world.places, places)
    none => not is_acceptable(places)
  }

  if not 1 <= places.size <= max_places { return none }
  if places.any(place => place.run.ancestor != places[0].run.ancestor) { return none }
  birds = birds_of(places)
  for i, a in birds {
    invariant spellings_agree(birds[..i], birds)

    for b in birds {
      if not a.agrees_with(b) { return none }
    }
  }

  World { places: mended(places) }
}

spec fn is_acceptable(places: [Place]) -> Bool {
  1 <= places.size <= max_places
    and have_one_ancestor(places)
    and spellings_agree(all_birds(places), all_birds(places))
}

pub fn World.move_to(edit self, position: Int, habitat: Habitat) {
  require 0 <= position < @places.size
  claim changes_only(position, old self, self) and stays_a_family(old self, self)
  claim if habitat == old @places[position].run.habitat {
    self == old self
  } else {
    has_regrown(position, habitat, old self, self)
  }

  claim terminates
  claim never panics except [evolution.pick]

  elsewhere = birds_besides(@places, position)
  @places[position].move_to(habitat, elsewhere)
  proof if habitat != old @places[position].run.habitat {
    holds_among(old @places, elsewhere)
    holds_after_growth(@places, position, old @places[position].flock.birds, elsewhere)
  }
}

pub fn World.regrow(edit self, position: Int, seed: u32) {
  require 0 <= position < @places.size
  claim changes_only(position, old self, self) and stays_a_family(old self, self)
  claim has_regrown(position, old @places[position].run.habitat, old self, self)
  claim terminates
  claim never panics except [evolution.pick]

  elsewhere = birds_besides(@places, position)
  @places[position].regrow(seed, elsewhere)
  proof holds_among(old @places, elsewhere)
  proof holds_after_growth(@places, position, old @places[position].flock.birds, elsewhere)
}

pub fn World.set_locked(edit self, position: Int, number: Int, is_locked: Bool) {
  require 0 <= position < @places.size and 1 <= number <= flock_size
  claim every i, bird in old @places[position].flock.birds {
    @places[position].flock.birds[i]
      == if bird.number == number { Bird { ..bird, is_locked } } else { bird }
  }

  claim changes_only(position, old self, self) and stays_a_family(old self, self)

  @places[position].flock.set_locked(number, is_locked)
  proof holds_without_growth(old @places, @places)
}

pub fn World.unlock_all(edit self, position: Int) {
  require 0 <= position < @places.size
  claim changes_only(position, old self, self) and stays_a_family(old self, self)

  @places[position].unlock_all()
  proof holds_without_growth(old @places, @places)
}

pub fn World.name_place(edit self, position: Int, name: Str) {
  require 0 <= position < @places.size
  claim changes_only(position, old self, self) and stays_a_family(old self, self)

  @places[position].given_name = name
}

// Why a bird can't have a name. `taken` has the bird that answers to it, and that one's position.
pub type Refusal = too_long | taken(holder: Bird, position: Int)

pub fn World.rename(edit self, position: Int, number: Int, typed: Str) -> Refusal? {
  require 0 <= position < @places.size and 1 <= number <= flock_size
  spec was = old @places[position].flock.birds[number - 1]
  spec wanted = if seen(tidy(typed)).is_empty() { "" } else { tidy(typed) }
  claim if result is not none or wanted == shown_name_of(was) {
    self == old self
  } else {
    has_renamed(was, position, wanted, old self, self)
  }

  // A name is refused only for its length, or for a different bird that really answers to it.
  claim match result {
    some(:too_long) => not wanted.is_empty() and GivenName.of(wanted) is none
    some(:taken(holder, at)) => 0 <= at < @places.size
      and @places[at].flock.birds.has(holder)
      and holder.look != was.look
      and holder.answers_to(wanted)
    none => true
  }

  // The key and the pointers are worked out from the looks.
  claim @places.size == old @places.size and every i, place in old @places {
    identical(looks_of(@places[i].flock.birds), looks_of(place.flock.birds))
  }

  claim stays_a_family(old self, self)

  bird = copy @places[position].flock.birds[number - 1]
  name = if shows(tidy(typed)) { tidy(typed) } else { "" }
  if name == bird.shown_name() { return none }
  if name.is_empty() {
    @name_everywhere(bird.look, none)
    return none
  }

  given = GivenName.of(name) else return :too_long
  if @namesake(bird.look, given) is some((holder, at)) { return :taken(holder, at) }
  @name_everywhere(bird.look, given)
  @set_locked(position, number, true)
  none
}

// A bird with another look that answers to this name, and its position.
fn World.namesake(self, look: Look, name: Str) -> (Bird, Int)? {
  claim match result {
    some((holder, at)) => 0 <= at < @places.size
      and @places[at].flock.birds.has(holder)
      and holder.look != look
      and holder.answers_to(name)
    none => is_free_for(look, name, @places)
  }

  for at, place in @places {
    holder = place.flock.birds.first_where(it => it.look != look and it.answers_to(name))
    if holder is some(found) { return (found, at) }
  }

  none
}

// A bird that lives in several places has the same name in them all.
fn World.name_everywhere(edit self, look: Look, given_name: GivenName?) {
  proved require if given_name is some(name) {
    not seen(name).is_empty() and is_free_for(look, name, @places)
  }

  claim @places.size == old @places.size and stays_a_family(old self, self)
  claim every i, place in old @places {
    @places[i] == Place { ..place, flock: @places[i].flock }
      and every j, bird in place.flock.birds {
        @places[i].flock.birds[j]
          == if bird.look == look { Bird { ..bird, given_name } } else { bird }
      }
  }

  @places =
    @places.map(place => Place { ..place, flock: place.flock.with_given_name(look, given_name) })
}

pub fn World.add_place(edit self, habitat: Habitat, seed: u32, given_name: Str = "") {
  claim stays_a_family(old self, self)
  spec count = old @places.size
  claim if count == max_places {
    self == old self
  } else {
    @places.size == count + 1
      and identical(@places[..count], old @places[..])
      and has_evolved_in(@places[count], habitat, all_birds(old @places))
      and @places[count].given_name == given_name
      and every other in old @places { other.name_stem != @places[count].name_stem }
  }

  claim terminates
  claim never panics except [evolution.pick]

  if @places.size == max_places { return }
  run = Evolution { ancestor: @places[0].run.ancestor, habitat, seed }
  elsewhere = birds_of(@places)
  proof holds_among(@places, elsewhere)
  @places.push(Place.among(elsewhere, run, @unused_stem(seed), given_name))
  proof holds_after_growth(@places, @places.size - 1, [], elsewhere)
}

// This also passes over a stem that she has copied into a name of her own.
fn World.unused_stem(self, seed: u32) -> Text {
  claim every place in @places { place.name_stem != result }

  free = ([name_stem_from(seed)] + name_stems).filter(
    stem => not @places.any(it => it.name_stem == stem)
  )
  free.first_where(stem => not @places.any(it => it.given_name.contains(stem))) else free[0]
}

pub fn World.remove_place(edit self, position: Int) {
  require 0 <= position < @places.size
  claim stays_a_family(old self, self)
  spec before = old @places
  claim if before.size == 1 {
    @places == before
  } else {
    @places == before[..position] + before[position + 1..]
  }

  if @places.size > 1 { _ = @places.remove(position) }
}

pub fn World.send(edit self, from: Int, number: Int, to: Int) {
  require 0 <= from < @places.size and 1 <= number <= flock_size and 0 <= to < @places.size
  claim stays_a_family(old self, self) and @places.size == old @places.size
  claim every i, place in old @places { i == from or i == to or @places[i] == place }
  spec sent = old @places[from].flock.birds[number - 1]
  claim if can_take_in(old @places[to].flock.birds, sent) {
    has_taken_in(old @places[to].flock.birds, @places[to].flock.birds, sent)
      and every i, bird in old @places[from].flock.birds {
        @places[from].flock.birds[i] == Bird { ..bird, is_locked: bird.is_locked or bird == sent }
      }
  } else {
    self == old self
  }

  visitor = copy @places[from].flock.birds[number - 1]
  if @places[to].flock.obstacle_to(visitor) is not none { return }
  @set_locked(from, number, true)
  spec locked = @places
  @places[to].flock.take_in(visitor)
  proof holds_without_growth(locked, @places)
}

// A locked bird has to stay a cousin of the rest, so its ancestor can't be replaced.
pub fn World.start_new_family(edit self, seed: u32) {
  claim @places.size == old @places.size
  claim if any place in old @places { place.flock.birds.any(bird => bird.is_locked) } {
    self == old self
  } else {
    are_fresh_copies(@places, old @places)
  }

  claim terminates
  claim never panics except [evolution.pick]

  if not @plates_with(bird => bird.is_locked).is_empty() { return }
  var fresh = World(@places[0].run.habitat, seed)
  fresh.name_place(0, @places[0].given_name)
  for position in 1..@places.size {
    invariant fresh.places.size == position and are_fresh_copies(fresh.places, @places)

    place = @places[position]
    fresh.add_place(place.run.habitat, seed +% u32(position), given_name: place.given_name)
  }

  self = fresh
}

// A place by itself needs no number.
pub fn World.plate_heading(self, position: Int) -> Text? {
  if @places.size > 1 { "Plate {position + 1}" } else { none }
}

pub fn World.other_plates(self, bird: Bird, position: Int) -> List<Int> {
  claim every number in result { 1 <= number <= @places.size }
  claim every i, place in @places {
    result.has(i + 1)
      == (i != position and any other in place.flock.birds { other.look == bird.look })
  }

  @plates_with(other => other.look == bird.look).filter(number => number - 1 != position)
}

// The numbers of the plates that have such a bird.
pub fn World.plates_with(self, is_wanted: fn(Bird) -> Bool) -> List<Int> {
  List
    .filled_by(@places.size, i => i + 1)
    .filter(number => @places[number - 1].flock.birds.any(bird => is_wanted(bird)))
}

pub fn birds_of(places: [Place]) -> List<Bird> {
  claim identical(result[..], all_birds(places))

  places.flat_map(place => place.flock.birds)
}

fn birds_besides(places: [Place], position: Int) -> List<Bird> {
  proved require 0 <= position < places.size
  claim identical(result[..], all_besides(places, position))

  birds_of(places[..position]) + birds_of(places[position + 1..])
}

spec fn have_one_ancestor(places: [Place]) -> Bool {
  every place in places { place.run.ancestor == places[0].run.ancestor }
}

spec fn changes_only(position: Int, before: World, after: World) -> Bool {
  after.places.size == before.places.size
    and every i, place in before.places { i == position or after.places[i] == place }
}

spec fn has_regrown(position: Int, habitat: Habitat, before: World, after: World) -> Bool {
  require 0 <= position < before.places.size and position < after.places.size

  (was, now) = (before.places[position], after.places[position])
  keeps_locked_birds(was, now)
    and keeps_names_and_ancestor(was, now)
    and has_evolved_in(now, habitat, all_besides(before.places, position))
}

spec fn is_free_for(look: Look, name: Text, places: [Place]) -> Bool {
  every place in places {
    every other in place.flock.birds { other.look == look or not goes_by(other, name) }
  }
}

// Every bird with this one's look has the name, and this one is locked unless the name is nothing.
// Nothing else in the world is different.
spec fn has_renamed(named: Bird, position: Int, name: Text, before: World, after: World) -> Bool {
  after.places.size == before.places.size and every i, place in before.places {
    after.places[i] == Place { ..place, flock: after.places[i].flock }
      and every j, was in place.flock.birds {
        now = after.places[i].flock.birds[j]
        gains_lock = i == position and was == named and not name.is_empty()
        if was.look != named.look {
          now == was
        } else {
          now == Bird { ..was, given_name: now.given_name, is_locked: was.is_locked or gains_lock }
            and if name.is_empty() {
              now.given_name is none
            } else {
              now.given_name is some(given) and given == name
            }
        }
      }
  }
}

// Each place has grown again with its dials and its given name, among those that come before it.
spec fn are_fresh_copies(places: [Place], originals: [Place]) -> Bool {
  is_a_family(places) and places.size <= originals.size and every i, place in places {
    has_evolved_in(place, originals[i].run.habitat, all_birds(places[..i]))
      and place.given_name == originals[i].given_name
  }
}

// This isn't a claim on World, which would have a file refused for failing it.
spec fn stays_a_family(before: World, after: World) -> Bool {
  not is_a_family(before.places) or is_a_family(after.places)
}

pub data SavedWorld { places: List<Place> }

SavedWorld is Json

pub World is StandIn {
  fn stand_in(self) -> SavedWorld { SavedWorld { places: @places } }
  fn from_stand_in(take saved: SavedWorld) -> World? { world_of(saved.places) }
}
