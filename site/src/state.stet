// The guide that's on show, and all the ways to change it.
import ./rules/guide { Guide }
import ./rules/habitat { Dial, Habitat, Level }
import ./rules/presets { Preset }

pub var current = Guide(Preset.marsh.habitat(), 7)
pub live birds = @current.flock.birds
pub live habitat = @current.run.habitat

pub fn move_to(next: Habitat) { @current.move_to(next) }

pub fn turn(dial: Dial, level: Level) {
  var next = copy @habitat
  next.level(dial) = level
  move_to(next)
}

pub fn regrow() { @current.regrow(fresh_seed()) }
pub fn start_new_family() { @current.start_new_family(fresh_seed()) }
pub fn set_locked(number: Int, is_locked: Bool) { @current.flock.set_locked(number, is_locked) }
pub fn unlock_all() { @current.unlock_all() }

fn fresh_seed() -> u32 { u32(Random.below(1 << 32)) }
