// The world, the place that's on show, and all the ways to change them.
import storage
import extra/undo { History }
import ./rules/couplets { key_to }
import ./rules/habitat { Dial, Habitat, Level }
import ./rules/presets { Preset }
import ./rules/world { World, from_storage }

const first_seed: u32 = 7

var history = History<World>.new(max_steps: 200)

// All the changes in one drag of a dial, or one spell of typing, make a single step to undo.
type Gesture = turning(Dial) | typing

var unfinished: Gesture? = none

live saved = storage.slot(
  "guide",
  World(Preset.marsh.habitat(), first_seed),
  from_text: from_storage,
  on.outside_change: forget_history(),
)

pub live atlas = @saved.value
pub live current = @atlas.places[0]
pub live birds = @current.flock.birds
pub live habitat = @current.run.habitat
pub live printed_key = key_to(@current.flock.birds)
pub live can_undo = @history.can_undo()
pub live can_redo = @history.can_redo()

// The opening guide is standing in for one that couldn't be read. A tab that was open before the
// damage still has hers.
pub live is_standing_in = @saved.is_unreadable and @saved.found is none

pub fn move_to(next: Habitat) { change(it => it.move_to(0, next)) }

pub fn turn(dial: Dial, level: Level) {
  change(it => it.move_to(0, turned(@habitat, dial, level)), gesture: :turning(dial))
}

fn turned(take place: Habitat, dial: Dial, level: Level) -> Habitat {
  place.level(dial) = level
  place
}

pub fn name_place(name: Str) { change(it => it.name_place(0, name), gesture: :typing) }
pub fn end_gesture() { @unfinished = none }
pub fn regrow() { change(it => it.regrow(0, fresh_seed())) }
pub fn start_new_family() { change(it => it.start_new_family(fresh_seed())) }

pub fn set_locked(number: Int, is_locked: Bool) {
  change(it => it.set_locked(0, number, is_locked))
}

pub fn unlock_all() { change(it => it.unlock_all(0)) }

pub fn undo_step() {
  var earlier = newest()
  @history.undo(edit earlier)
  @saved.set(earlier)
  end_gesture()
}

pub fn redo_step() {
  var later = newest()
  @history.redo(edit later)
  @saved.set(later)
  end_gesture()
}

// Saving moves the unreadable text to a key of its own, so she isn't told of it again. The slot
// saves only a value that has changed, so this makes a change that doesn't show, and takes it back.
pub fn accept_stand_in() {
  shown = newest()
  if not @is_standing_in { return }
  var renamed = copy shown
  renamed.name_place(0, " ")
  @saved.set(renamed)
  @saved.set(shown)
}

fn change(make_change: fn(edit World), gesture: Gesture? = none) {
  var next = newest()
  make_change(edit next)
  if next == @atlas { return }

  if gesture is none or gesture != @unfinished { @history.record(@atlas) }
  @unfinished = gesture
  @saved.set(next)
}

// A tab that was frozen may not have heard of another's save, so every change starts from this.
fn newest() -> World {
  @saved.read_again()
  @atlas
}

// Once another tab has changed the guide, Undo here would erase its work.
fn forget_history() {
  @history.clear()
  end_gesture()
}

fn fresh_seed() -> u32 { u32(Random.below(1 << 32)) }
