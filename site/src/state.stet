// The guide that's on show, and all the ways to change it.
import ./rules/guide { Guide }
import ./rules/habitat { Habitat }

const marsh = Habitat {
  water: 3,
  grass: 2,
  seeds: 2,
  fruit: 2,
  nectar: 2,
  insects: 2,
  worms: 2,
  fish: 3,
}

pub var current = Guide(marsh, 7)
pub live birds = @current.flock.birds
