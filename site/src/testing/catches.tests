// Checks that no bird is caught, unless it's locked and locked birds catch it by themselves. This
// calls nothing in rules/ties.stet, so that one slip can't change both.
import ../rules/bird { Bird }

pub fn expect_only_locks_catch(birds: [Bird]) {
  for bird in birds {
    others = birds.filter(other => other != bird)
    fewest = others.map(other => bird.look.differences(other.look).size).min()
    nearest = others.filter(other => bird.look.differences(other.look).size == fewest)
    locked = nearest.filter(other => other.is_locked)
    expect not have_every_feature(nearest, bird)
      or (bird.is_locked and have_every_feature(locked, bird))
  }
}

fn have_every_feature(birds: [Bird], of: Bird) -> Bool {
  of.look.features().all(feature => birds.any(bird => bird.look.has(feature)))
}
