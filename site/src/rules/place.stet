// One of a world's places: its name, its habitat and the birds on its plate.
import json { Json }
import unicode
import ./bird { Bird, have_new_names, is_at_home, looks_of }
import ./crowding { avoids_catches }
import ./evolution { Evolution, ancestor_from }
import ./flock { Flock, flock_size, max_elsewhere }
import ./given_name { shows }
import ./habitat { Habitat }
import ./kinship { FamilyRule, have_new_looks, keeps_family_rules, obeys }
import ./made_up_names { are_well_named, name_stem_from }
import ./ties { none_caught }

// `name_stem` is the "Ysavel" of the made-up name "the Ysavel Marshes". If someone gives the place
// a name of their own, that is used instead.
pub data Place { name_stem: Text, given_name: Text = "", run: Evolution, flock: Flock }

pub fn Place.new(habitat: Habitat, seed: u32) -> Place {
  claim has_evolved_in(result, habitat, [])
  claim every rule: FamilyRule { obeys(rule, result.flock.birds, []) }
  claim every bird in result.flock.birds { not bird.is_locked }
  claim terminates
  claim never panics except [evolution.pick]

  run = Evolution { ancestor: ancestor_from(seed), habitat, seed }
  Place.among([], run, name_stem_from(seed), given_name: "")
}

pub fn Place.among(elsewhere: [Bird], run: Evolution, name_stem: Str, given_name: Str) -> Place {
  proved require elsewhere.size <= max_elsewhere
  claim result.run == run and result.name_stem == name_stem and result.given_name == given_name
  claim has_evolved_in(result, run.habitat, elsewhere)
  claim every bird in result.flock.birds { not bird.is_locked }
  claim keeps_family_rules([], result.flock.birds, elsewhere)

  Place { name_stem, given_name, run, flock: Flock(run, elsewhere) }
}

pub fn Place.made_up_name(self) -> Text { "the {@name_stem} {@run.habitat.landscape()}" }

pub fn Place.name(self) -> Text {
  given = unicode.trim(@given_name)
  if shows(given) { given } else { @made_up_name() }
}

pub const title_opening = "Birds of "

pub fn Place.title(self) -> Text { title_opening + @name() }

// The dice stay as they were, so with no locks, the same habitat gives the same birds for as long
// as those elsewhere are the same.
pub fn Place.move_to(edit self, habitat: Habitat, elsewhere: [Bird]) {
  proved require elsewhere.size <= max_elsewhere
  claim keeps_locked_birds(old self, self)
  claim keeps_family_rules(old @flock.birds, @flock.birds, elsewhere)
  claim keeps_names_and_ancestor(old self, self)
  claim if habitat == old @run.habitat {
    self == old self
  } else {
    has_evolved_in(self, habitat, elsewhere)
  }

  claim terminates
  claim never panics except [evolution.pick]

  if habitat == @run.habitat { return }
  @run.habitat = habitat
  @flock.regrow(@run, elsewhere)
}

pub fn Place.regrow(edit self, seed: u32, elsewhere: [Bird]) {
  proved require elsewhere.size <= max_elsewhere
  claim keeps_locked_birds(old self, self)
  claim keeps_family_rules(old @flock.birds, @flock.birds, elsewhere)
  claim keeps_names_and_ancestor(old self, self)
  claim has_evolved_in(self, old @run.habitat, elsewhere) and @run.seed == seed
  claim terminates
  claim never panics except [evolution.pick]

  @run.seed = seed
  @flock.regrow(@run, elsewhere)
}

pub fn Place.unlock_all(edit self) {
  claim @run == old @run and keeps_names_and_ancestor(old self, self)
  claim every i, bird in old @flock.birds { @flock.birds[i] == Bird { ..bird, is_locked: false } }

  for number in 1..=flock_size { @flock.set_locked(number, false) }
}

pub spec fn keeps_locked_birds(before: Place, after: Place) -> Bool {
  every i, bird in before.flock.birds {
    if bird.is_locked { after.flock.birds[i] == bird } else { not after.flock.birds[i].is_locked }
  }
}

pub spec fn keeps_names_and_ancestor(before: Place, after: Place) -> Bool {
  after.name_stem == before.name_stem
    and after.given_name == before.given_name
    and after.run.ancestor == before.run.ancestor
}

pub spec fn has_evolved_in(place: Place, habitat: Habitat, elsewhere: [Bird]) -> Bool {
  birds = place.flock.birds
  is_alone = elsewhere.is_empty() and every bird in birds { not bird.is_locked }
  place.run.habitat == habitat
    and (every bird in birds { bird.is_locked or is_at_home(bird, habitat) })
    and are_well_named(birds, elsewhere)
    and have_new_looks(birds, elsewhere)
    and have_new_names(birds, elsewhere)
    and (not is_alone or none_caught(looks_of(birds)))
    and avoids_catches(
      looks_of(birds),
      looks_of(birds.filter(it => it.is_locked)),
      habitat,
      looks_of(elsewhere),
    )
}

// A place was once saved by itself, and such saves still open. The stem keeps its key from then.
Place is Json {
  is_saved = true
  name_stem as "place"
}
