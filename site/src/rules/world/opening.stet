// How a world is saved, and how one that's read back is first checked and then mended.
part of world

pub data SavedWorld { places: List<Place> }

SavedWorld is Json

pub World is StandIn {
  fn stand_in(self) -> SavedWorld { SavedWorld { places: @places } }
  fn from_stand_in(take saved: SavedWorld) -> World? { world_of(saved.places) }
}

// The browser may still hold a single place, from before there were worlds.
pub fn from_storage(text: Str) -> World? {
  if json.try_decode<World>(text) is some(world) { return world }
  world_of([try json.try_decode<Place>(text)])
}

// Whatever is read from a file or from the browser has to pass this.
fn world_of(places: [Place]) -> World? {
  claim match result {
    some(world) => is_acceptable(places) and are_mended_copies(world.places, places)
    none => not is_acceptable(places)
  }

  if not 1 <= places.size <= max_places { return none }
  if places.any(place => place.run.ancestor != places[0].run.ancestor) { return none }
  birds = birds_of(places)
  for i, a in birds {
    invariant spelling_follows_looks_between(birds[..i], birds)

    for b in birds {
      if not a.spelling_follows_looks(b) { return none }
    }
  }

  World { places: mended(places) }
}

spec fn is_acceptable(places: [Place]) -> Bool {
  1 <= places.size <= max_places
    and have_one_ancestor(places)
    and spelling_follows_looks_between(all_birds(places), all_birds(places))
}

// A save is held only to how its names are spelled, so some may read alike, or not show.
fn mended(places: [Place]) -> List<Place> {
  proved require places.size <= max_places
  proved require spelling_follows_looks_between(all_birds(places), all_birds(places))
  claim reading_follows_looks_throughout(result) and are_mended_copies(result, places)

  saved = birds_of(places)
  kept = saved.map(bird => without_bad_name(bird, saved))
  birds = with_twins_renamed(kept)
  prove every i, was in saved { is_mended_copy(birds[i], was, saved) }
  var copies = List<Place>()
  for i, place in places {
    invariant copies.size == i
    invariant every k, done in copies { is_mended_place(done, places[k], saved) }
    invariant every done in copies {
      every bird in done.flock.birds { birds.has(bird) }
    }

    start = i * flock_size
    proof are_listed_in_order(places, i)
    flock = place.flock.with_names_of(birds[start..start + flock_size])
    copies.push(Place { ..place, flock })
  }

  copies
}

proof fn are_listed_in_order(places: [Place], position: Int) {
  require 0 <= position < places.size
  claim every j, bird in places[position].flock.birds {
    all_birds(places)[position * flock_size + j] == bird
  }

  if position > 0 { are_listed_in_order(places[1..], position - 1) }
}

fn without_bad_name(bird: Bird, birds: [Bird]) -> Bird {
  claim result
    == if given_name_reads_badly(bird, birds) { Bird { ..bird, given_name: none } } else { bird }

  given = bird.given_name else return bird
  is_taken =
    birds.any(other => other.look != bird.look and other.given_or_english_reads_like(given))
  if shows(given) and not is_taken { bird } else { Bird { ..bird, given_name: none } }
}

// Made-up names read alike only in a file that was edited by hand. The later bird gets a spare one.
fn with_twins_renamed(saved: [Bird]) -> List<Bird> {
  proved require saved.size <= max_places * flock_size
    and reading_follows_looks_but_for_twins(saved)
  claim reading_follows_looks_between(result, result) and differ_only_in_twins(result, saved)

  var birds: List<Bird> = saved, rng = random.new(0)
  for i in 0..saved.size {
    invariant reading_follows_looks_but_for_twins(birds) and differ_only_in_twins(birds, saved)
    invariant every j in 0..i {
      every k in 0..j { not are_reading_twins(birds[k], birds[j]) }
    }

    invariant every j, now in birds {
      now.name == saved[j].name or every other in birds { not are_reading_twins(other, now) }
    }

    bird = copy birds[i]
    if birds[..i].any(
      other => other.look != bird.look and other.name.english_or_latin_reads_like(bird.name)
    ) {
      prove has_a_reading_twin(saved[i], saved)
      prove every was in saved { was.look != bird.look or has_a_reading_twin(was, saved) }
      name = name_for(bird, [], birds, [], edit rng)
      birds = birds.map(it => if it.look == bird.look { Bird { ..it, name } } else { it })
    }
  }

  birds
}

spec fn differ_only_in_twins(birds: [Bird], saved: [Bird]) -> Bool {
  birds.size == saved.size and every i, was in saved {
    birds[i]
      == Bird { ..was, name: if has_a_reading_twin(was, saved) { birds[i].name } else { was.name } }
  }
}

spec fn are_mended_copies(places: [Place], saved: [Place]) -> Bool {
  places.size == saved.size
    and every i, place in saved { is_mended_place(places[i], place, all_birds(saved)) }
}

spec fn is_mended_place(now: Place, was: Place, saved: [Bird]) -> Bool {
  now == Place { ..was, flock: now.flock }
    and every i, bird in was.flock.birds { is_mended_copy(now.flock.birds[i], bird, saved) }
}

// Her name goes just if it's bad, the made-up one changes only if it has a twin, and nothing else
// is different.
spec fn is_mended_copy(now: Bird, was: Bird, saved: [Bird]) -> Bool {
  now == Bird {
    ..was,
    name: if has_a_reading_twin(was, saved) { now.name } else { was.name },
    given_name: if given_name_reads_badly(was, saved) { none } else { was.given_name },
  }
}
