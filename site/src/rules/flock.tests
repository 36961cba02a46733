import ../testing/catches { expect_only_locks_catch }
import ../testing/specimens { birds_like }
import ./habitat { Habitat }
import ./look { Bill, Look, Neck }

const marsh = Evolution {
  ancestor: Look { crest: :fan },
  habitat: Habitat { water: 3, grass: 2, seeds: 2, insects: 2, worms: 2, fish: 3 },
  seed: 1,
}

test "every bird can feed where it evolved, with a body to suit" (run: Evolution) {
  for bird in Flock(run, []).birds {
    expect bird.niche.living(run.habitat) > 0
    expect bird.niche.adaptations(run.habitat).all(feature => bird.look.has(feature))
  }
}

test "newcomers can feed, and have bodies to suit, whichever birds are locked" (
  first: Evolution,
  second: Evolution,
  locks: [Bool; 12],
) {
  var flock = Flock(first, [])
  for i, is_locked in locks { flock.set_locked(i + 1, is_locked) }
  flock.regrow(second, [])
  for bird in flock.birds.filter(it => not it.is_locked) {
    expect bird.niche.living(second.habitat) > 0
    expect bird.niche.adaptations(second.habitat).all(feature => bird.look.has(feature))
  }
}

test "the poorest living still gets the last slot, when eleven locked birds share it" (seed: u32) {
  desert = Evolution { ..marsh, habitat: Habitat {}, seed }
  var flock = Flock(desert, [])
  for number in 1..=11 { flock.set_locked(number, true) }
  flock.regrow(desert, [])
  expect flock.birds[11].niche == :scavenger
}

test "the more there is of a food, the more species live on it" (seed: u32) {
  sippers = [Habitat { nectar: 1, seeds: 4 }, Habitat { nectar: 4, seeds: 1 }].map(
    habitat => Flock(Evolution { ..marsh, habitat, seed }, []).birds
      .count(bird => bird.niche == :sipper)
  )

  expect sippers[0] < 6 < sippers[1]
}

test "regrowing puts a new bird in every slot but the locked one" {
  var flock = Flock(marsh, [])
  flock.set_locked(5, true)
  before = copy flock.birds
  flock.regrow(Evolution { ..marsh, seed: 2 }, [])
  expect flock.birds.filter(bird => bird.look == before[bird.number - 1].look) == [before[4]]
}

test "kept birds and newcomers make one family, with no name used twice" (
  first: Evolution,
  second: Evolution,
  locks: [Bool; 12],
) {
  var flock = Flock(first, [])
  for i, is_locked in locks { flock.set_locked(i + 1, is_locked) }
  flock.regrow(second, [])
  for a in flock.birds {
    for b in flock.birds[a.number..] {
      expect a.name.english() != b.name.english() and a.name.latin() != b.name.latin()
      expect a.look.differences(b.look).size >= 2
      if a.niche.guild == b.niche.guild { expect a.guild_forebear == b.guild_forebear }
      if a.niche == b.niche { expect a.genus_forebear == b.genus_forebear }
      expect (a.name.noun == b.name.noun) == (a.niche == b.niche)
    }
  }
}

test "growing leaves no bird caught, unless it's locked and locked birds catch it" (
  first: Evolution,
  second: Evolution,
  locks: [Bool; 12],
) {
  var flock = Flock(first, [])
  expect_only_locks_catch(flock.birds)
  for i, is_locked in locks { flock.set_locked(i + 1, is_locked) }
  for run in [Evolution { ..first, seed: second.seed }, second] {
    flock.regrow(run, [])
    expect_only_locks_catch(flock.birds)
  }
}

test "newcomers keep clear of the birds elsewhere, and share their forebears and nouns" (
  first: Evolution,
  second: Evolution,
) {
  elsewhere = Flock(first, []).birds
  for run in [first, second] {
    birds = Flock(run, elsewhere).birds
    expect_only_locks_catch(birds)
    for a in birds {
      for b in elsewhere {
        expect a.look.differences(b.look).size >= 2
        if a.niche.guild == b.niche.guild { expect a.guild_forebear == b.guild_forebear }
        if a.niche == b.niche { expect a.genus_forebear == b.genus_forebear }
        expect (a.name.noun == b.name.noun) == (a.niche == b.niche)
        expect a.name.english() != b.name.english() and a.name.latin() != b.name.latin()
      }
    }
  }
}

test "a plate grows again as it was, among birds that grew after it" (run: Evolution, seed: u32) {
  first = Flock(run, [])
  later = Flock(Evolution { ..run, seed }, first.birds)
  expect Flock(run, later.birds) == first
}

// No. 4 is locked and differs from the plainest bird in three features, nos. 3 and 9 differ in
// five, and the others in more.
fn hosts(eleventh: Str) -> Flock {
  three = Look { crest: :fan, wing: :barred, face: :mask }
  five = Look { ..three, tail: :forked, throat: :black }
  Flock {
    birds: Flock(marsh, []).birds.map(bird => {
      look = match bird.number {
        4 => three
        3 => five
        9 => Look { ..five, throat: :golden }
        else => Look {
          ..five,
          legs: :stilts,
          bill: Bill.all[bird.number / 2],
          neck: Neck.all[bird.number % 2],
        }
      }

      name = Name { ..bird.name, epithet: if bird.number == 11 { eleventh } else { "Other" } }
      Bird { ..bird, look, name, is_locked: bird.number == 4 }
    }),
  }
}

fn white_cheeked() -> Bird {
  bird = birds_like([Look {}])[0]
  Bird { ..bird, name: Name { ..bird.name, epithet: "White-cheeked" } }
}

test "a visitor replaces its namesake, or else the last of the nearest unlocked birds" {
  (eleventh, number) = each(("Shy", 9), ("White-cheeked", 11))
  var flock = hosts(eleventh), expected = hosts(eleventh).birds
  flock.take_in(white_cheeked())
  expected[number - 1] = Bird { ..white_cheeked(), number, is_locked: true }
  expect flock.birds == expected and flock.obstacle_to(white_cheeked()) == :lives_there
}

test "it's kept out by a locked namesake, or by twelve locks" {
  var flock = hosts("White-cheeked")
  expect flock.obstacle_to(white_cheeked()) is none
  flock.set_locked(11, true)
  expect flock.obstacle_to(white_cheeked()) == :epithet_locked

  flock = hosts("Shy")
  for number in 1..=12 { flock.set_locked(number, true) }
  expect flock.obstacle_to(white_cheeked()) == :all_locked
}
