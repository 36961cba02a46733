// The guide that's on show, and all the ways to change it.
import storage
import extra/undo { History }
import ./rules/couplets { key_to }
import ./rules/guide { Guide }
import ./rules/habitat { Dial, Habitat, Level }
import ./rules/presets { Preset }

const first_seed: u32 = 7

var history = History<Guide>.new(max_steps: 200)

// All the changes in one drag of a dial, or one spell of typing, make a single step to undo.
type Gesture = turning(Dial) | typing

var unfinished: Gesture? = none

live saved = storage.slot(
  "guide",
  Guide(Preset.marsh.habitat(), first_seed),
  on.outside_change: forget_history(),
)

pub live current = @saved.value
pub live birds = @current.flock.birds
pub live habitat = @current.run.habitat
pub live printed_key = key_to(@current.flock.birds)
pub live can_undo = @history.can_undo()
pub live can_redo = @history.can_redo()

// The opening guide is standing in for one that couldn't be read. A tab that was open before the
// damage still has hers.
pub live is_standing_in = @saved.is_unreadable and @saved.found is none

pub fn move_to(next: Habitat) { change(it => it.move_to(next, [])) }

pub fn turn(dial: Dial, level: Level) {
  change(it => it.move_to(turned(it.run.habitat, dial, level), []), gesture: :turning(dial))
}

fn turned(take place: Habitat, dial: Dial, level: Level) -> Habitat {
  place.level(dial) = level
  place
}

pub fn name_place(name: Str) { change(it => it.given_name = name, gesture: :typing) }
pub fn end_gesture() { @unfinished = none }
pub fn regrow() { change(it => it.regrow(fresh_seed(), [])) }
pub fn start_new_family() { change(it => it.start_new_family(fresh_seed())) }

pub fn set_locked(number: Int, is_locked: Bool) {
  change(it => it.flock.set_locked(number, is_locked))
}

pub fn unlock_all() { change(it => it.unlock_all()) }

pub fn undo_step() {
  var earlier = newest()
  @history.undo(edit earlier)
  @saved.set(earlier)
  end_gesture()
}

pub fn redo_step() {
  var later = newest()
  @history.redo(edit later)
  @saved.set(later)
  end_gesture()
}

// Saving moves the unreadable text to a key of its own, so she isn't told of it again. The slot
// saves only a value that has changed, so this makes a change that doesn't show, and takes it back.
pub fn accept_stand_in() {
  shown = newest()
  if not @is_standing_in { return }
  @saved.set(Guide { ..shown, given_name: " " })
  @saved.set(shown)
}

fn change(make_change: fn(edit Guide), gesture: Gesture? = none) {
  var next = newest()
  make_change(edit next)
  if next == @current { return }

  if gesture is none or gesture != @unfinished { @history.record(@current) }
  @unfinished = gesture
  @saved.set(next)
}

// A tab that was frozen may not have heard of another's save, so every change starts from this.
fn newest() -> Guide {
  @saved.read_again()
  @current
}

// Once another tab has changed the guide, Undo here would erase its work.
fn forget_history() {
  @history.clear()
  end_gesture()
}

fn fresh_seed() -> u32 { u32(Random.below(1 << 32)) }
