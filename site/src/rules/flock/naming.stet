// How the birds on a plate get their names.
part of flock

// Names come last, since a bird's lookalike isn't known until the plate is full.
fn Flock.named(self, run: Evolution, elsewhere: [Bird]) -> Flock {
  proved require elsewhere.size <= max_elsewhere
  claim every i, bird in @birds { is_named_copy(result.birds[i], bird) }
  claim identical(looks_of(result.birds), looks_of(@birds))
  claim if obeys(:descent, @birds, elsewhere) { obeys(:descent, result.birds, elsewhere) }
  claim have_new_names(result.birds, elsewhere)
  spec began_alike = obeys(:nouns, @birds.filter(bird => bird.is_locked), elsewhere)
  claim if began_alike { obeys(:nouns, result.birds, elsewhere) }
  spec began_distinct = obeys(:epithets, @birds.filter(bird => bird.is_locked), [])
  claim if began_distinct { obeys(:epithets, result.birds, []) }
  claim are_well_named(result.birds, elsewhere)

  var holders = @birds.filter(bird => bird.is_locked), birds = List<Bird>()
  for i, bird in @birds {
    invariant birds.size == i and every j, done in birds { is_named_copy(done, @birds[j]) }
    invariant holders.size == i + @birds[i..].count(it => it.is_locked)
    invariant every done in birds { holders.has(done) }
    invariant every it in holders { birds.has(it) or (it.is_locked and @birds.has(it)) }
    invariant have_new_names(holders, elsewhere)
    invariant if began_alike { obeys(:nouns, holders, elsewhere) }
    invariant if began_distinct { obeys(:epithets, holders, []) }
    invariant every done in birds {
      done.is_locked or is_well_named(done, telling_features(done.look, @birds), holders, elsewhere)
    }

    if bird.is_locked {
      birds.push(bird)
    } else {
      var rng = run.dice("name {bird.niche.name}")
      telling = telling_features(bird.look, @birds)
      prove every other in holders { other.look != bird.look }
      name = name_for(bird, telling, holders, elsewhere, edit rng)
      newcomer = Bird { ..bird, name, given_name: none }
      proof stay_well_named(holders, holders + [newcomer], elsewhere)
      holders.push(newcomer)
      birds.push(newcomer)
    }
  }

  prove identical(looks_of(birds), looks_of(@birds))
  prove birds[0].look != birds[1].look
  proof stay_well_named(holders, birds, elsewhere)
  prove every it in birds {
    identical(telling_features(it.look, birds), telling_features(it.look, @birds))
  } by {
    goes_by_looks_alone(it.look, birds, @birds)
  }

  Flock { birds }
}

spec fn is_named_copy(named: Bird, bird: Bird) -> Bool {
  named == if bird.is_locked { bird } else { Bird { ..bird, name: named.name, given_name: none } }
}

pub fn Flock.with_given_name(self, look: Look, given_name: GivenName?) -> Flock {
  claim every i, bird in @birds {
    result.birds[i] == if bird.look == look { Bird { ..bird, given_name } } else { bird }
  }

  Flock {
    birds: @birds.map(bird => if bird.look == look { Bird { ..bird, given_name } } else { bird }),
  }
}

pub fn Flock.with_names_of(self, renamed: [Bird]) -> Flock {
  proved require renamed.size == flock_size
  claim every i, bird in @birds {
    result.birds[i] == Bird { ..bird, name: renamed[i].name, given_name: renamed[i].given_name }
  }

  Flock {
    birds: List.filled_by(flock_size, i => Bird {
      ..@birds[i],
      name: renamed[i].name,
      given_name: renamed[i].given_name,
    }),
  }
}
