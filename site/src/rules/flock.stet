// The twelve species on a plate, and how they're locked and regrown.
import json { Json }
import ./badges { badged_apart }
import ./bird {
  Bird, Name, all_look_different, all_share_nouns, are_all_kin, have_new_looks, have_new_names,
  have_own_epithets, is_at_home, is_one_family, looks_of, share_forebears,
}
import ./census { open_niches }
import ./crowding { Nest, admits_newcomer, avoids_catches, order_is_no_matter }
import ./elbow_room { differ_twice, max_rivals }
import ./evolution { Evolution }
import ./given_name { GivenName }
import ./kinship { holds_for_fewer, is_same_bird, welcomes }
import ./look { Look, parts_unlike }
import ./names { are_well_named, is_well_named, name_for, stay_well_named }
import ./niche { Niche }
import ./pointers { goes_by_looks_alone, telling_features }
import ./ties { none_caught, stands_out }

pub const flock_size = 12

// `elsewhere` is always the birds of the world's other plates.
pub const max_elsewhere = max_rivals - flock_size

const unnamed = Name { epithet: "", noun: "", genus: "", species: "" }

pub type Flock { pub readonly birds: List<Bird> }
  claim @birds.size == flock_size
  claim every i, bird in @birds { bird.number == i + 1 }
  // allow(slow-guard): there are only twelve birds to compare.
  claim all_look_different(@birds)

pub fn Flock.new(run: Evolution, elsewhere: [Bird]) -> Flock {
  proved require elsewhere.size <= max_elsewhere
  claim every bird in result.birds { is_at_home(bird, run.habitat) }
  claim every bird in result.birds { not bird.is_locked }
  claim if is_one_family([], elsewhere) { is_one_family(result.birds, elsewhere) }
  claim if all_share_nouns([], elsewhere) { all_share_nouns(result.birds, elsewhere) }
  claim have_new_looks(result.birds, elsewhere) and have_new_names(result.birds, elsewhere)
  claim if elsewhere.is_empty() { none_caught(looks_of(result.birds)) }
  claim avoids_catches(looks_of(result.birds), [], run.habitat, looks_of(elsewhere))
  claim are_well_named(result.birds, elsewhere)

  fill(List.filled(flock_size, none), run, elsewhere).named(run, elsewhere)
}

pub fn Flock.regrow(edit self, run: Evolution, elsewhere: [Bird]) {
  proved require elsewhere.size <= max_elsewhere
  claim every i, bird in old @birds {
    if bird.is_locked { @birds[i] == bird } else { not @birds[i].is_locked }
  }

  claim every bird in @birds { bird.is_locked or is_at_home(bird, run.habitat) }
  claim if is_one_family(old @birds, elsewhere) { is_one_family(@birds, elsewhere) }
  claim if all_share_nouns(old @birds, elsewhere) { all_share_nouns(@birds, elsewhere) }
  claim have_new_looks(@birds, elsewhere) and have_new_names(@birds, elsewhere)
  claim are_well_named(@birds, elsewhere)
  claim if elsewhere.is_empty() {
    (any bird in old @birds { bird.is_locked }) or none_caught(looks_of(@birds))
  }

  claim avoids_catches(
    looks_of(@birds),
    looks_of(@birds.filter(it => it.is_locked)),
    run.habitat,
    looks_of(elsewhere),
  )

  slots = @birds.map(bird => if bird.is_locked { some(bird) } else { none })
  prove identical(slots.filter_map(slot => slot), @birds.filter(it => it.is_locked))
  proof holds_for_fewer(@birds, @birds.filter(it => it.is_locked), elsewhere)
  filled = fill(slots, run, elsewhere)
  proof have_the_same_locks(@birds, filled.birds)
  self = filled.named(run, elsewhere)
  proof have_the_same_locks(old @birds, @birds)
}

proof fn have_the_same_locks(a: [Bird], b: [Bird]) {
  require a.size == b.size
  require every i, bird in a {
    if bird.is_locked { b[i] == bird } else { not b[i].is_locked }
  }

  claim identical(a.filter(it => it.is_locked), b.filter(it => it.is_locked))

  if a.size > 0 { have_the_same_locks(a[1..], b[1..]) }
}

pub fn Flock.set_locked(edit self, number: Int, is_locked: Bool) {
  require 1 <= number <= flock_size
  claim every i, bird in old @birds {
    @birds[i] == if bird.number == number { Bird { ..bird, is_locked } } else { bird }
  }

  claim if is_one_family(old @birds, []) { is_one_family(@birds, []) }

  @birds[number - 1].is_locked = is_locked
}

pub fn Flock.with_given_name(self, look: Look, given_name: GivenName?) -> Flock {
  claim every i, bird in @birds {
    result.birds[i] == if bird.look == look { Bird { ..bird, given_name } } else { bird }
  }

  Flock {
    birds: @birds.map(bird => if bird.look == look { Bird { ..bird, given_name } } else { bird }),
  }
}

pub fn Flock.with_names_of(self, renamed: [Bird]) -> Flock {
  proved require renamed.size == flock_size
  claim every i, bird in @birds {
    result.birds[i] == Bird { ..bird, name: renamed[i].name, given_name: renamed[i].given_name }
  }

  Flock {
    birds: List.filled_by(flock_size, i => Bird {
      ..@birds[i],
      name: renamed[i].name,
      given_name: renamed[i].given_name,
    }),
  }
}

// Why a plate can't take in a bird from another.
pub type Obstacle = lives_there | all_locked | epithet_locked

pub fn Flock.obstacle_to(self, visitor: Bird) -> Obstacle? {
  claim (result is none) == can_take_in(@birds, visitor)

  if @birds.any(bird => bird.look == visitor.look) { return :lives_there }
  if @birds.all(bird => bird.is_locked) { return :all_locked }
  if @birds.any(bird => bird.is_locked and bird.name.epithet == visitor.name.epithet) {
    return :epithet_locked
  }

  none
}

pub spec fn can_take_in(birds: [Bird], visitor: Bird) -> Bool {
  (any bird in birds { not bird.is_locked }) and every bird in birds {
    bird.look != visitor.look and not (bird.is_locked and bird.name.epithet == visitor.name.epithet)
  }
}

pub fn Flock.take_in(edit self, visitor: Bird) {
  proved require can_take_in(@birds, visitor)
  claim has_taken_in(old @birds, @birds, visitor)
  claim every i, bird in old @birds {
    @birds[i] == bird or (not bird.is_locked and is_same_bird(@birds[i], visitor))
  }

  claim if have_own_epithets(old @birds) { have_own_epithets(@birds) }

  leaving = @birds
      .filter(bird => not bird.is_locked)
      .min_by(
        bird => (
          bird.name.epithet != visitor.name.epithet,
          visitor.look.differences(bird.look).size,
          -bird.number,
        )
      )
    else panic("all twelve are locked")
  number = leaving.number
  @birds[number - 1] = Bird { ..visitor, number, is_locked: true }
}

// The visitor has the number of the bird that gives way, and the other eleven stay.
pub spec fn has_taken_in(before: [Bird], after: [Bird], visitor: Bird) -> Bool {
  after.size == before.size and any leaving in before {
    gives_way(leaving, visitor, before) and every i, bird in before {
      after[i]
        == if bird == leaving {
          Bird { ..visitor, number: bird.number, is_locked: true }
        } else {
          bird
        }
    }
  }
}

spec fn gives_way(leaving: Bird, visitor: Bird, birds: [Bird]) -> Bool {
  if leaving.is_locked { return false }
  if any bird in birds { bird.name.epithet == visitor.name.epithet } {
    return leaving.name.epithet == visitor.name.epithet
  }

  least = parts_unlike(visitor.look, leaving.look)
  every bird in birds {
    unlike = parts_unlike(visitor.look, bird.look)
    bird.is_locked or unlike > least or (unlike == least and bird.number <= leaving.number)
  }
}

// Each of a plate's twelve slots has a locked bird or is empty. This evolves a new species for each
// empty one, and leaves it unnamed.
fn fill(slots: [Bird?], run: Evolution, elsewhere: [Bird]) -> Flock {
  proved require slots.size == flock_size and elsewhere.size <= max_elsewhere
  proved require every i, slot in slots {
    if slot is some(bird) { bird.number == i + 1 and bird.is_locked }
  }

  proved require every i, a in slots {
    every j, b in slots {
      if i != j and a is some(one) and b is some(other) { one.look != other.look }
    }
  }

  claim every i, slot in slots {
    if slot is some(bird) { result.birds[i] == bird } else { not result.birds[i].is_locked }
  }

  claim every i, slot in slots { slot is not none or is_at_home(result.birds[i], run.habitat) }

  spec began_as_kin = are_all_kin(slots.filter_map(slot => slot), elsewhere)
  claim if began_as_kin { are_all_kin(result.birds, elsewhere) }
  spec locked = looks_of(slots.filter_map(slot => slot))
  claim avoids_catches(looks_of(result.birds), locked, run.habitat, looks_of(elsewhere))
  claim have_new_looks(result.birds, elsewhere)
  claim if elsewhere.is_empty() and every slot in slots { slot is none } {
    none_caught(looks_of(result.birds))
  }

  var living = slots.filter_map(slot => slot), birds = List<Bird>()
  var niches = open_niches(run, living.map(bird => bird.niche), flock_size - living.size)
  for i, slot in slots {
    invariant birds.size == i and all_look_different(birds)
    invariant every bird in birds { living.has(bird) }
    invariant living.size == i + slots[i..].count(it => it is not none)
    invariant niches.size == flock_size - living.size

    // These two are why each new bird ends up at home.
    invariant every niche in niches { niche.living(run.habitat) > 0 }
    invariant every j, bird in birds { slots[j] is not none or is_at_home(bird, run.habitat) }
    invariant have_new_looks(living, elsewhere)
    invariant if began_as_kin { are_all_kin(living, elsewhere) }
    invariant avoids_catches(looks_of(living), locked, run.habitat, looks_of(elsewhere))
    invariant every bird in living { birds.has(bird) or slots[i..].has(some(bird)) }
    invariant every j, other in slots {
      if other is some(kept) {
        living.has(kept) and every k, bird in birds { k == j or bird.look != kept.look }
      }
    }

    if slot is some(kept) {
      birds.push(kept)
    } else {
      newcomer = hatch(i + 1, niches.remove(0), living, run, elsewhere)
      proof welcomes(newcomer, living, elsewhere)
      living.push(newcomer)
      birds.push(newcomer)
    }
  }

  proof holds_for_fewer(living, birds, elsewhere)
  proof holds_for_fewer(birds, living, elsewhere)
  proof order_is_no_matter(
    looks_of(living),
    looks_of(birds),
    locked,
    run.habitat,
    looks_of(elsewhere),
  )

  // Only an overcrowded plate needs badges.
  looks = birds.map(bird => bird.look)
  if slots.all(slot => slot is none) and not looks.all(look => stands_out(look, looks)) {
    if badged_apart(birds, elsewhere) is some(badged) { return Flock { birds: badged } }
  }

  Flock { birds }
}

// A newcomer descends from the forebears of its living relatives, if it has any. That's what makes
// it a true cousin of a locked bird, and of those in other places.
fn hatch(number: Int, niche: Niche, living: [Bird], run: Evolution, elsewhere: [Bird]) -> Bird {
  proved require living.size < flock_size and niche.living(run.habitat) > 0
  proved require elsewhere.size <= max_elsewhere
  claim is_at_home(result, run.habitat)
  claim result.number == number and not result.is_locked
  claim every other in living { other.look != result.look }
  claim every other in living + elsewhere { differ_twice(result.look, other.look) }
  claim if are_all_kin(living, elsewhere) {
    every other in living + elsewhere { share_forebears(result, other) }
  }

  claim every locked: List<Look> {
    if avoids_catches(looks_of(living), locked, run.habitat, looks_of(elsewhere)) {
      avoids_catches(looks_of(living) + [result.look], locked, run.habitat, looks_of(elsewhere))
    }
  }

  relatives = living + elsewhere
  cousin = relatives.first_where(bird => bird.niche.guild == niche.guild)
  guild_forebear = cousin?.guild_forebear else run.guild_forebear(niche.guild)
  sister = relatives.first_where(bird => bird.niche == niche)
  genus_forebear = sister?.genus_forebear else run.genus_forebear(guild_forebear, niche)

  elders = living.count(bird => bird.niche == niche)
  neighbors = living.map(bird => bird.look)
  look = run.species(genus_forebear, niche, elders, neighbors, elsewhere.map(bird => bird.look))
  proof admits_newcomer(
    look,
    Nest { parent: genus_forebear, niche, neighbors: looks_of(living) },
    run.habitat,
    looks_of(elsewhere),
  )
  Bird { number, name: unnamed, niche, look, guild_forebear, genus_forebear }
}

// Names come last, since a bird's lookalike isn't known until the plate is full.
fn Flock.named(self, run: Evolution, elsewhere: [Bird]) -> Flock {
  proved require elsewhere.size <= max_elsewhere
  claim every i, bird in @birds { is_named_copy(result.birds[i], bird) }
  claim identical(looks_of(result.birds), looks_of(@birds))
  claim if are_all_kin(@birds, elsewhere) { are_all_kin(result.birds, elsewhere) }
  claim have_new_names(result.birds, elsewhere)
  spec began_alike = all_share_nouns(@birds.filter(bird => bird.is_locked), elsewhere)
  claim if began_alike { all_share_nouns(result.birds, elsewhere) }
  spec began_distinct = have_own_epithets(@birds.filter(bird => bird.is_locked))
  claim if began_distinct { have_own_epithets(result.birds) }
  claim are_well_named(result.birds, elsewhere)

  var holders = @birds.filter(bird => bird.is_locked), birds = List<Bird>()
  for i, bird in @birds {
    invariant birds.size == i and every j, done in birds { is_named_copy(done, @birds[j]) }
    invariant holders.size == i + @birds[i..].count(it => it.is_locked)
    invariant every done in birds { holders.has(done) }
    invariant every it in holders { birds.has(it) or (it.is_locked and @birds.has(it)) }
    invariant have_new_names(holders, elsewhere)
    invariant if began_alike { all_share_nouns(holders, elsewhere) }
    invariant if began_distinct { have_own_epithets(holders) }
    invariant every done in birds {
      done.is_locked or is_well_named(done, telling_features(done.look, @birds), holders, elsewhere)
    }

    if bird.is_locked {
      birds.push(bird)
    } else {
      var rng = run.dice("name {bird.niche.name}")
      telling = telling_features(bird.look, @birds)
      prove every other in holders { other.look != bird.look }
      name = name_for(bird, telling, holders, elsewhere, edit rng)
      newcomer = Bird { ..bird, name, given_name: none }
      proof stay_well_named(holders, holders + [newcomer], elsewhere)
      holders.push(newcomer)
      birds.push(newcomer)
    }
  }

  prove identical(looks_of(birds), looks_of(@birds))
  prove birds[0].look != birds[1].look
  proof stay_well_named(holders, birds, elsewhere)
  prove every it in birds {
    identical(telling_features(it.look, birds), telling_features(it.look, @birds))
  } by {
    goes_by_looks_alone(it.look, birds, @birds)
  }

  Flock { birds }
}

spec fn is_named_copy(named: Bird, bird: Bird) -> Bool {
  named == if bird.is_locked { bird } else { Bird { ..bird, name: named.name, given_name: none } }
}

pub Flock is Json
