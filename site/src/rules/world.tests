import ./flock { expect_only_locks_catch }
import ./presets { Preset }

// These follow the ticket's words.
fn expect_one_family(world: World) {
  expect Set.of(world.places.map(it => it.run.ancestor)).size == 1
  expect Set.of(world.places.map(it => it.place)).size == world.places.size
  birds = world.places.flat_map(it => it.flock.birds)
  for i, a in birds {
    for b in birds[..i] {
      if a.niche.guild == b.niche.guild { expect a.guild_forebear == b.guild_forebear }
      if a.niche == b.niche { expect a.genus_forebear == b.genus_forebear }
      expect (a.name.noun == b.name.noun) == (a.niche == b.niche)
      if a.look == b.look {
        expect a.name == b.name
      } else {
        expect a.look.differences(b.look).size >= 2
        expect a.name.english() != b.name.english() and a.name.latin() != b.name.latin()
      }
    }
  }
}

type Change = turn(Habitat) | regrow | lock | unlock_all | add(Habitat) | remove | new_family | send

test "any changes leave one family, and those to a place leave the others alone" (
  steps: [(Change, u8, u32); 12],
) {
  set_time_limit(2m)
  var world = World(Preset.marsh.habitat(), 7)
  for (change, choice, seed) in steps {
    (position, number) = (Int(choice) % world.places.size, 1 + Int(seed % 12))
    var others = copy world.places
    match change {
      :turn(habitat) => world.move_to(position, habitat)
      :regrow => world.regrow(position, seed)
      :lock => world.set_locked(position, number, true)
      :unlock_all => world.unlock_all(position)
      :add(habitat) => world.add_place(habitat, seed)
      :send => world.send(Int(seed / 12) % world.places.size, number, position)
      :remove => world.remove_place(position)
      :new_family => world.start_new_family(seed)
    }

    expect_one_family(world)
    if change is :regrow { expect_only_locks_catch(world.places[position].flock.birds) }
    if change is not :add(_) { _ = others.remove(position) }
    if change is not :new_family | :send {
      expect world.places.filter(it => others.has(it)) == others
    }
  }
}

pub fn six_places_of(habitat: Habitat, seed: u32) -> World {
  var world = World(habitat, seed)
  for _ in 0..5 { world.add_place(habitat, seed) }
  world
}

test "six places hold 72 different birds of one genus, even if their dice are the same" {
  var world = six_places_of(Habitat { grass: 2, seeds: 3 }, u32(each(0..20)))
  world.add_place(Habitat {}, 1)
  expect_one_family(world)
  expect Set.of(birds_of(world.places).map(it => it.look)).size == 72
  for place in world.places { expect_only_locks_catch(place.flock.birds) }
}

test "after a new ancestor, a dial that's turned back restores any plate" {
  habitat =
    each(Habitat { seeds: 3 }, Habitat { water: 0, grass: 4, insects: 4 }, Preset.marsh.habitat())
  var world = six_places_of(habitat, 1)
  world.start_new_family(u32(each(2..7)))
  before = copy world
  for position in 0..6 {
    world.move_to(position, Preset.lagoon.habitat())
    world.move_to(position, habitat)
    expect world == before
  }
}

test "a new ancestor keeps dials and given names, and waits for a lock in any place" {
  var world = World(Preset.marsh.habitat(), 7)
  world.add_place(Preset.lagoon.habitat(), 8)
  world.name_place(1, "Far Tiree")
  world.set_locked(1, 4, true)
  before = copy world
  world.start_new_family(9)
  expect world == before and world.plates_with(bird => bird.is_locked) == [2]

  world.unlock_all(1)
  world.start_new_family(9)
  for i, place in world.places {
    expect place.run.ancestor != before.places[i].run.ancestor
    expect place.run.habitat == before.places[i].run.habitat
  }

  expect world.places.map(it => it.given_name) == ["", "Far Tiree"]
}

test "a made-up name that she has given to a place counts as used" {
  var world = World(Habitat {}, 7)
  world.name_place(0, "the {place_name(8)} Desert")
  world.add_place(Habitat {}, 8)
  expect world.places[0].title() != world.places[1].title()
}
