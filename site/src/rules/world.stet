// All of a person's places. A `position` counts them from 0, and a plate's number from 1.
import json { Json }
import ./bird { Bird, names_agree }
import ./evolution { Evolution }
import ./flock { Flock, flock_size }
import ./guide { Guide, has_evolved_in }
import ./habitat { Habitat }
import ./names { place_name, place_names }

pub const max_places = 6

pub type World { pub readonly places: List<Guide> }
  claim 1 <= @places.size <= max_places
  claim every place in @places { place.run.ancestor == @places[0].run.ancestor }
  // allow(slow-guard): there are 72 birds at most.
  claim every here in @places {
    every there in @places { plates_agree(here.flock.birds, there.flock.birds) }
  }

fn plates_agree(here: [Bird], there: [Bird]) -> Bool {
  here.all(a => there.all(b => names_agree(a, b)))
}

pub fn World.new(habitat: Habitat, seed: u32) -> World { World { places: [Guide(habitat, seed)] } }

// The browser may still hold a single guide, from before there were worlds.
pub fn from_storage(text: Str) -> World? {
  if json.try_decode<World>(text) is some(world) { return world }
  only = try json.try_decode<Guide>(text)
  if plates_agree(only.flock.birds, only.flock.birds) { World { places: [only] } } else { none }
}

pub fn World.move_to(edit self, position: Int, habitat: Habitat) {
  require 0 <= position < @places.size

  elsewhere = birds_besides(@places, position)
  @places[position].move_to(habitat, elsewhere)
}

pub fn World.regrow(edit self, position: Int, seed: u32) {
  require 0 <= position < @places.size

  elsewhere = birds_besides(@places, position)
  @places[position].regrow(seed, elsewhere)
}

pub fn World.set_locked(edit self, position: Int, number: Int, is_locked: Bool) {
  require 0 <= position < @places.size and 1 <= number <= flock_size

  @places[position].flock.set_locked(number, is_locked)
}

pub fn World.unlock_all(edit self, position: Int) {
  require 0 <= position < @places.size

  @places[position].unlock_all()
}

pub fn World.name_place(edit self, position: Int, name: Str) {
  require 0 <= position < @places.size

  @places[position].given_name = name
}

pub fn World.add_place(edit self, habitat: Habitat, seed: u32) {
  if @places.size == max_places { return }
  run = Evolution { ancestor: @places[0].run.ancestor, habitat, seed }
  @places.push(Guide { place: @unused_name(seed), run, flock: Flock(run, birds_of(@places)) })
}

// This also passes over a made-up name that she has copied into one of her own.
fn World.unused_name(self, seed: u32) -> Text {
  free = ([place_name(seed)] + place_names).filter(name => not @places.any(it => it.place == name))
  free.first_where(name => not @places.any(it => it.given_name.contains(name))) else free[0]
}

pub fn World.remove_place(edit self, position: Int) {
  require 0 <= position < @places.size

  if @places.size > 1 { _ = @places.remove(position) }
}

pub fn World.send(edit self, from: Int, number: Int, to: Int) {
  require 0 <= from < @places.size and 1 <= number <= flock_size and 0 <= to < @places.size

  visitor = copy @places[from].flock.birds[number - 1]
  if @places[to].flock.obstacle_to(visitor) is not none { return }
  @set_locked(from, number, true)
  @places[to].flock.take_in(visitor)
}

// A locked bird has to stay a cousin of the rest, so its ancestor can't be replaced.
pub fn World.start_new_family(edit self, seed: u32) {
  claim @places.size == old @places.size
  claim if any bird in birds_of(old @places) { bird.is_locked } {
    self == old self
  } else {
    every i, place in old @places {
      has_evolved_in(@places[i], place.run.habitat, birds_of(@places[..i]))
        and @places[i].given_name == place.given_name
    }
  }

  claim terminates
  claim never panics except [evolution.pick]

  if not @plates_with(bird => bird.is_locked).is_empty() { return }
  var fresh = World(@places[0].run.habitat, seed)
  for position, place in @places {
    if position > 0 { fresh.add_place(place.run.habitat, seed +% u32(position)) }
    fresh.name_place(position, place.given_name)
  }

  self = fresh
}

// A place by itself needs no number.
pub fn World.plate_heading(self, position: Int) -> Text? {
  if @places.size > 1 { "Plate {position + 1}" } else { none }
}

pub fn World.other_plates(self, bird: Bird, position: Int) -> List<Int> {
  @plates_with(other => other.look == bird.look).filter(number => number - 1 != position)
}

// The numbers of the plates that have such a bird.
pub fn World.plates_with(self, is_wanted: fn(Bird) -> Bool) -> List<Int> {
  List
    .filled_by(@places.size, i => i + 1)
    .filter(number => @places[number - 1].flock.birds.any(bird => is_wanted(bird)))
}

fn birds_of(places: [Guide]) -> List<Bird> { places.flat_map(place => place.flock.birds) }

fn birds_besides(places: [Guide], position: Int) -> List<Bird> {
  birds_of(places[..position]) + birds_of(places[position + 1..])
}

pub World is Json
