// The state of the Identify tab.
import ./rules/bird { Bird }
import ./rules/walk { Walk }
import ./state

pub table Mode | label: Str {
  habitat      | "Habitat"
  identify     | "Identify"
}

// An outing remembers which birds it began with, because its answers mean nothing for any others.
// Counting the switches ends it even if she comes back to the same place.
data Outing {
  birds: List<Bird> = [],
  switches: Int = 0,
  walk: Walk = Walk(),
  mystery: Bird? = none,
}

pub var mode = Mode.habitat
var latest = Outing {}

// Locking or naming a bird doesn't change the key, so it doesn't end the outing.
live on_plate = state.birds.map(bird => Bird { ..bird, is_locked: false, given_name: none })
live fresh = Outing { birds: @on_plate, switches: state.switches }
live is_under_way = @latest.birds == @on_plate and @latest.switches == state.switches
live current = if @is_under_way { @latest } else { @fresh }

pub live progress = @current.walk
pub live mystery = @current.mystery
pub live candidates = state.birds.filter(bird => @progress.allows(bird.look))

pub fn set_mode(next: Mode) { @mode = next }

pub fn rules_out(bird: Bird) -> Bool { @mode == :identify and not @progress.allows(bird.look) }

pub fn answer(is_yes: Bool) {
  @latest = @current
  @latest.walk.answer(state.printed_key, is_yes)
}

pub fn go_back_to(count: Size) { @latest.walk.go_back_to(count) }

pub fn spot_a_bird() {
  others = @on_plate.filter(bird => bird != @mystery)
  @latest = Outing { ..@fresh, mystery: others[Random.below(others.size)] }
}

pub fn start_again() { @latest = Outing {} }
