import unicode
import ../testing/catches { expect_only_locks_catch }
import ../testing/specimens { six_places_of }
import ./bird { Name }
import ./couplets { key_to }
import ./pointers { field_marks }
import ./presets { Preset }
import ./wording

// This spells out the rules for a world's names and kin, and uses none of the claims' definitions.
fn expect_one_family(world: World) {
  expect Set.of(world.places.map(it => it.run.ancestor)).size == 1
  expect Set.of(world.places.map(it => it.name_stem)).size == world.places.size
  birds = world.places.flat_map(it => it.flock.birds)
  for i, a in birds {
    for b in birds[..i] {
      if a.niche.guild == b.niche.guild { expect a.guild_forebear == b.guild_forebear }
      if a.niche == b.niche { expect a.genus_forebear == b.genus_forebear }
      expect (a.name.noun == b.name.noun) == (a.niche == b.niche)
      if a.look == b.look {
        expect a.name == b.name and a.shown_name() == b.shown_name()
      } else {
        expect a.look.differences(b.look).size >= 2
        expect a.name.english() != b.name.english() and a.name.latin() != b.name.latin()
        expect a.shown_name() != b.shown_name()
      }
    }
  }
}

type Change = turn(Habitat) | regrow | lock | unlock_all | add(Habitat) | remove | new_family | send

test "any changes leave one family, and those to a place leave the others alone" (
  steps: [(Change, u8, u32); 12],
) {
  set_time_limit(2m)
  var world = World(Preset.marsh.habitat(), 7)
  for (change, choice, seed) in steps {
    (position, number) = (Int(choice) % world.places.size, 1 + Int(seed % 12))
    var others = copy world.places
    match change {
      :turn(habitat) => world.move_to(position, habitat)
      :regrow => world.regrow(position, seed)
      :lock => world.set_locked(position, number, true)
      :unlock_all => world.unlock_all(position)
      :add(habitat) => world.add_place(habitat, seed)
      :send => world.send(Int(seed / 12) % world.places.size, number, position)
      :remove => world.remove_place(position)
      :new_family => world.start_new_family(seed)
    }

    expect_one_family(world)
    if change is :regrow { expect_only_locks_catch(world.places[position].flock.birds) }
    if change is not :add(_) { _ = others.remove(position) }
    if change is not :new_family | :send {
      expect world.places.filter(it => others.has(it)) == others
    }
  }
}

test "six places hold 72 different birds of one genus, even if their dice are the same" {
  var world = six_places_of(Habitat { grass: 2, seeds: 3 }, u32(each(0..20)))
  world.add_place(Habitat {}, 1)
  expect_one_family(world)
  expect Set.of(birds_of(world.places).map(it => it.look)).size == 72
  for place in world.places { expect_only_locks_catch(place.flock.birds) }
}

test "after a new ancestor, a dial that's turned back restores any plate" {
  habitat =
    each(Habitat { seeds: 3 }, Habitat { water: 0, grass: 4, insects: 4 }, Preset.marsh.habitat())
  var world = six_places_of(habitat, 1)
  world.start_new_family(u32(each(2..7)))
  before = copy world
  for position in 0..6 {
    world.move_to(position, Preset.lagoon.habitat())
    world.move_to(position, habitat)
    expect world == before
  }
}

test "a new ancestor keeps dials and given names, and waits for a lock in any place" {
  var world = World(Preset.marsh.habitat(), 7)
  world.add_place(Preset.lagoon.habitat(), 8)
  world.name_place(1, "Far Tiree")
  world.set_locked(1, 4, true)
  before = copy world
  world.start_new_family(9)
  expect world == before and world.plates_with(bird => bird.is_locked) == [2]

  world.unlock_all(1)
  world.start_new_family(9)
  for i, place in world.places {
    expect place.run.ancestor != before.places[i].run.ancestor
    expect place.run.habitat == before.places[i].run.habitat
  }

  expect world.places.map(it => it.given_name) == ["", "Far Tiree"]
}

test "a made-up name that she has given to a place counts as used" {
  var world = World(Habitat {}, 7)
  world.name_place(0, "the {name_stem_from(8)} Desert")
  world.add_place(Habitat {}, 8)
  expect world.places[0].title() != world.places[1].title()
}

// The marsh and an orchard, with the marsh's no. 1 sent there and then unlocked in both.
fn with_a_traveler() -> World {
  var world = World(Preset.marsh.habitat(), 7)
  world.add_place(Preset.orchard.habitat(), 8)
  world.send(0, 1, 1)
  for position in 0..2 { world.unlock_all(position) }
  world
}

fn plates_showing(world: World, name: Str) -> List<Int> {
  world.plates_with(bird => bird.shown_name() == name)
}

test "a bird is renamed wherever it lives, and locked just where she did it" {
  var world = with_a_traveler()
  expect world.rename(0, 1, " Widow's  Lantern") is none
  expect plates_showing(world, "Widow's Lantern") == [1, 2]
  expect world.plates_with(bird => bird.is_locked) == [1]

  world.unlock_all(0)
  unlocked = copy world
  expect world.rename(0, 1, "Widow's Lantern ") is none and world == unlocked
  expect world.rename(0, 1, " ") is none and world == with_a_traveler()
  expect world.rename(0, 1, "White-cheeked Stabbern") is none and world == with_a_traveler()
}

test "a name that a different bird has, or would get back, is refused on any plate" {
  var world = with_a_traveler()
  expect world.rename(0, 2, "Söhne") is none
  before = copy world
  (position, name) = (each(0, 1), each("Söhne", " So\u{308}hne ", "Ruby-throated  Stabbern"))
  expect world.rename(position, 3, name) == Refusal.taken(before.places[0].flock.birds[1], 0)
  expect world == before
}

test "a bird can be given its own made-up name, which locks it as any other does" {
  var world = with_a_traveler()
  expect world.rename(0, 2, "Söhne") is none
  world.unlock_all(0)
  expect world.rename(0, 2, "Ruby-throated Stabbern") is none
  expect plates_showing(world, "Ruby-throated Stabbern") == [1]
  expect world.places[0].flock.birds[1].is_locked
}

test "a bird that would have grown with her name for another takes its next epithet" {
  var world = with_a_traveler()
  world.set_locked(0, 1, true)
  position = each(0, 1)
  var unnamed = copy world
  unnamed.regrow(position, 3)
  wanted = unnamed.places[position].flock.birds.first_where(
    it => plates_showing(world, it.shown_name()).is_empty()
  ) else panic("no name is new")

  expect world.rename(0, 1, wanted.shown_name()) is none
  world.regrow(position, 3)
  expect_one_family(world)
  grown = world.places[position].flock.birds[wanted.number - 1]
  expect grown.look == wanted.look and grown.name.noun == wanted.name.noun
}

// All that a name mustn't touch.
fn what_is_drawn_and_asked(world: World) -> List<Text> {
  world.places
    .map(place => place.flock.birds)
    .flat_map(
      birds => birds.map(it => wording.description(it.look))
        + birds.map(it => wording.labels(field_marks(it.look, birds)))
        + key_to(birds).map(couplet => wording.question(couplet.feature))
    )
}

type Naming = type_in(Text) | borrow_a_name | clear | send | regrow | turn(Habitat) | unlock_all

test "whatever she calls them, names follow looks, and locked birds keep theirs" (
  steps: [(Naming, u8, u32); 10],
) {
  set_time_limit(2m)
  var world = with_a_traveler()
  for (change, choice, seed) in steps {
    (position, number) = (Int(choice % 2), 1 + Int(choice / 2 % 3))
    before = copy world
    other = before.places[Int(seed % 2)].flock.birds[Int(seed / 2 % 3)]
    match change {
      :type_in(typed) => _ = world.rename(position, number, typed)
      :borrow_a_name => _ = world.rename(position, number, other.name.english())
      :clear => _ = world.rename(position, number, "")
      :send => world.send(position, number, 1 - position)
      :regrow => world.regrow(position, seed)
      :turn(habitat) => world.move_to(position, habitat)
      :unlock_all => world.unlock_all(position)
    }

    expect_one_family(world)
    if change is :type_in(_) | :borrow_a_name | :clear {
      expect what_is_drawn_and_asked(world) == what_is_drawn_and_asked(before)
    } else {
      for i, bird in birds_of(before.places) {
        if bird.is_locked {
          expect birds_of(world.places)[i].shown_name() == bird.shown_name()
        }
      }
    }
  }

  expect from_storage(json.encode(world)) == world
}

// The last three aren't among Unicode's ignorable characters, but Chromium draws nothing for them.
table Unseen       | text: Str {
  zero_width_space | "\u{200b}"
  joiner           | "\u{200d}"
  soft_hyphen      | "\u{ad}"
  override         | "\u{202e}"
  hangul_filler    | "\u{3164}"
  tag              | "\u{e0067}"
  annotation       | "\u{fff9}"
  object           | "\u{fffc}"
  blank_braille    | " \u{2800} "
}

// This reads just as the name does.
fn disguised(name: Str, unseen: Unseen, at: u8) -> Text {
  letters = unicode.nfd(name)
  start = if unseen == :blank_braille { "" } else { letters.first_chars(Int(at % 8)) }
  tidy("{start}{unseen.text}{letters[start.size..]}")
}

test "however her name is disguised, the same birds grow around it" (
  unseen: Unseen,
  at: u8,
  seed: u32,
) {
  var world = with_a_traveler()
  world.set_locked(0, 1, true)
  var unnamed = copy world, plain = copy world
  unnamed.regrow(1, seed)
  wanted = unnamed.places[1].flock.birds[Int(at % 12)].shown_name()
  expect plain.rename(0, 1, wanted) == world.rename(0, 1, disguised(wanted, unseen, at))
  plain.regrow(1, seed)
  world.regrow(1, seed)
  expect birds_of(world.places).map(it => it.name) == birds_of(plain.places).map(it => it.name)
}

test "any number of characters that don't show is no name, for a bird or a place" {
  var world = with_a_traveler()
  nothing = Unseen.all[each(0..Unseen.all.size)].text.repeat(each(1, 40))
  expect world.rename(0, 1, nothing) is none and world == with_a_traveler()
  world.name_place(0, nothing)
  expect world.places[0].title() == "Birds of the Ysavel Marshes"
}

// Changes every bird with this look, as an older page or a text editor could.
fn edited(saved: Str, bird: Bird, name: Name, given: Str?) -> Text {
  addition = if given is some(text) { ",\"given_name\":{json.quote(text)}" } else { "" }
  saved.replace(json.encode(bird.name), json.encode(name) + addition)
}

test "a saved world loses just those of her names that are invisible or read like another's" (
  unseen: Unseen,
  at: u8,
) {
  var world = with_a_traveler()
  expect world.rename(0, 6, "Plum\u{200b} Thief") is none
  birds = birds_of(world.places)
  var saved = json.encode(world)
  for (position, given) in [
    (0, disguised(birds[13].shown_name(), unseen, at)),
    (1, disguised(birds[5].name.english(), unseen, at)),
    (2, tidy(unseen.text)),
    (3, "Söhne"),
    (14, disguised("Söhne", unseen, at)),
  ] {
    saved = edited(saved, birds[position], birds[position].name, given)
  }

  expect saved != json.encode(world) and from_storage(saved) == world
}

test "if a file was edited so that made-up names read alike, the later bird gets a spare one" (
  unseen: Unseen,
  at: u8,
  is_latin: Bool,
) {
  world = with_a_traveler()
  [first, second, ..] = world.places[0].flock.birds else panic("there are twelve")
  twin = if is_latin {
    Name { ..first.name, species: disguised(second.name.species, unseen, at) }
  } else {
    Name { ..first.name, epithet: disguised(second.name.epithet, unseen, at) }
  }

  saved = edited(json.encode(world), first, twin, none)
  spare = Name { ..second.name, epithet: "Common", species: "vulgaris" }
  expect json.encode(from_storage(saved)) == edited(saved, second, spare, none)
}
