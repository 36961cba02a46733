// How a plate fills with new species around its locked birds.
part of flock

// `elsewhere` is always the birds of the world's other plates.
pub const max_elsewhere = max_rivals - flock_size

const unnamed = Name { epithet: "", noun: "", genus: "", species: "" }

pub fn Flock.new(run: Evolution, elsewhere: [Bird]) -> Flock {
  proved require elsewhere.size <= max_elsewhere
  claim every bird in result.birds { is_at_home(bird, run.habitat) }
  claim every bird in result.birds { not bird.is_locked }
  claim keeps_family_rules([], result.birds, elsewhere)
  claim have_new_looks(result.birds, elsewhere) and have_new_names(result.birds, elsewhere)
  claim if elsewhere.is_empty() { none_caught(looks_of(result.birds)) }
  claim avoids_catches(looks_of(result.birds), [], run.habitat, looks_of(elsewhere))
  claim are_well_named(result.birds, elsewhere)

  fill(List.filled(flock_size, none), run, elsewhere).named(run, elsewhere)
}

pub fn Flock.regrow(edit self, run: Evolution, elsewhere: [Bird]) {
  proved require elsewhere.size <= max_elsewhere
  claim every i, bird in old @birds {
    if bird.is_locked { @birds[i] == bird } else { not @birds[i].is_locked }
  }

  claim every bird in @birds { bird.is_locked or is_at_home(bird, run.habitat) }
  claim keeps_family_rules(old @birds, @birds, elsewhere)
  claim have_new_looks(@birds, elsewhere) and have_new_names(@birds, elsewhere)
  claim are_well_named(@birds, elsewhere)
  claim if elsewhere.is_empty() {
    (any bird in old @birds { bird.is_locked }) or none_caught(looks_of(@birds))
  }

  claim avoids_catches(
    looks_of(@birds),
    looks_of(@birds.filter(it => it.is_locked)),
    run.habitat,
    looks_of(elsewhere),
  )

  slots = @birds.map(bird => if bird.is_locked { some(bird) } else { none })
  prove identical(slots.filter_map(slot => slot), @birds.filter(it => it.is_locked))
  proof holds_for_fewer(@birds, @birds.filter(it => it.is_locked), elsewhere)
  filled = fill(slots, run, elsewhere)
  proof have_the_same_locks(@birds, filled.birds)
  self = filled.named(run, elsewhere)
  proof have_the_same_locks(old @birds, @birds)
}

proof fn have_the_same_locks(a: [Bird], b: [Bird]) {
  require a.size == b.size
  require every i, bird in a {
    if bird.is_locked { b[i] == bird } else { not b[i].is_locked }
  }

  claim identical(a.filter(it => it.is_locked), b.filter(it => it.is_locked))

  if a.size > 0 { have_the_same_locks(a[1..], b[1..]) }
}

// Each of a plate's twelve slots has a locked bird or is empty. This evolves a new species for each
// empty one, and leaves it unnamed.
fn fill(slots: [Bird?], run: Evolution, elsewhere: [Bird]) -> Flock {
  proved require slots.size == flock_size and elsewhere.size <= max_elsewhere
  proved require every i, slot in slots {
    if slot is some(bird) { bird.number == i + 1 and bird.is_locked }
  }

  proved require every i, a in slots {
    every j, b in slots {
      if i != j and a is some(one) and b is some(other) { one.look != other.look }
    }
  }

  claim every i, slot in slots {
    if slot is some(bird) { result.birds[i] == bird } else { not result.birds[i].is_locked }
  }

  claim every i, slot in slots { slot is not none or is_at_home(result.birds[i], run.habitat) }

  spec began_as_kin = obeys(:descent, slots.filter_map(slot => slot), elsewhere)
  claim if began_as_kin { obeys(:descent, result.birds, elsewhere) }
  spec locked = looks_of(slots.filter_map(slot => slot))
  claim avoids_catches(looks_of(result.birds), locked, run.habitat, looks_of(elsewhere))
  claim have_new_looks(result.birds, elsewhere)
  claim if elsewhere.is_empty() and every slot in slots { slot is none } {
    none_caught(looks_of(result.birds))
  }

  var living = slots.filter_map(slot => slot), birds = List<Bird>()
  var niches = open_niches(run, living.map(bird => bird.niche), flock_size - living.size)
  for i, slot in slots {
    invariant birds.size == i and all_look_different(birds)
    invariant every bird in birds { living.has(bird) }
    invariant living.size == i + slots[i..].count(it => it is not none)
    invariant niches.size == flock_size - living.size

    // These two are why each new bird ends up at home.
    invariant every niche in niches { niche.living(run.habitat) > 0 }
    invariant every j, bird in birds { slots[j] is not none or is_at_home(bird, run.habitat) }
    invariant have_new_looks(living, elsewhere)
    invariant if began_as_kin { obeys(:descent, living, elsewhere) }
    invariant avoids_catches(looks_of(living), locked, run.habitat, looks_of(elsewhere))
    invariant every bird in living { birds.has(bird) or slots[i..].has(some(bird)) }
    invariant every j, other in slots {
      if other is some(kept) {
        living.has(kept) and every k, bird in birds { k == j or bird.look != kept.look }
      }
    }

    if slot is some(kept) {
      birds.push(kept)
    } else {
      newcomer = hatch(i + 1, niches.remove(0), living, run, elsewhere)
      proof welcomes(newcomer, living, elsewhere)
      living.push(newcomer)
      birds.push(newcomer)
    }
  }

  proof holds_for_fewer(living, birds, elsewhere)
  proof holds_for_fewer(birds, living, elsewhere)
  proof order_is_no_matter(
    looks_of(living),
    looks_of(birds),
    locked,
    run.habitat,
    looks_of(elsewhere),
  )

  if last_resort_for_plate(birds, elsewhere) is some(badged) { return Flock { birds: badged } }
  Flock { birds }
}

// A newcomer descends from the forebears of its living relatives, if it has any. That's what makes
// it a true cousin of a locked bird, and of those in other places.
fn hatch(number: Int, niche: Niche, living: [Bird], run: Evolution, elsewhere: [Bird]) -> Bird {
  proved require living.size < flock_size and niche.living(run.habitat) > 0
  proved require elsewhere.size <= max_elsewhere
  claim is_at_home(result, run.habitat)
  claim result.number == number and not result.is_locked
  claim every other in living { other.look != result.look }
  claim every other in living + elsewhere { differ_twice(result.look, other.look) }
  claim if obeys(:descent, living, elsewhere) {
    every other in living + elsewhere { share_forebears(result, other) }
  }

  claim every locked: List<Look> {
    if avoids_catches(looks_of(living), locked, run.habitat, looks_of(elsewhere)) {
      avoids_catches(looks_of(living) + [result.look], locked, run.habitat, looks_of(elsewhere))
    }
  }

  relatives = living + elsewhere
  cousin = relatives.first_where(bird => bird.niche.guild == niche.guild)
  guild_forebear = cousin?.guild_forebear else run.guild_forebear(niche.guild)
  sister = relatives.first_where(bird => bird.niche == niche)
  genus_forebear = sister?.genus_forebear else run.genus_forebear(guild_forebear, niche)

  elders = living.count(bird => bird.niche == niche)
  neighbors = living.map(bird => bird.look)
  look = run.species(genus_forebear, niche, elders, neighbors, elsewhere.map(bird => bird.look))
  proof admits_newcomer(
    look,
    Nest { parent: genus_forebear, niche, neighbors: looks_of(living) },
    run.habitat,
    looks_of(elsewhere),
  )
  Bird { number, name: unnamed, niche, look, guild_forebear, genus_forebear }
}
