// The world, the place that's on show, and all the ways to change them.
import storage
import extra/undo { History }
import ./rules/couplets { key_to }
import ./rules/habitat { Dial, Habitat, Level }
import ./rules/presets { Preset }
import ./rules/world { Refusal, World, from_storage }

const first_seed: u32 = 7

// A world, and which of its places is shown.
data Snapshot { world: World, position: Int }

// A step has both of its sides, since she may switch places before she undoes or redoes it.
data Step { before: Snapshot, after: Snapshot }

var last_step: Step? = none
var history = History<Step?>.new(max_steps: 200)

// All the changes in one drag of a dial, or one spell of typing, make a single step to undo.
type Gesture = turning(Dial) | typing

var unfinished: Gesture? = none

// The key is from when a single place was saved, and browsers still hold worlds under it.
live saved = storage.slot(
  "guide",
  World(Preset.marsh.habitat(), first_seed),
  from_text: from_storage,
  on.outside_change: forget_history(),
)

// Each tab shows a place of its own. Its name's stem finds it again if another tab renumbers it.
data Bookmark { position: Int, name_stem: Text? = none }

var bookmark = Bookmark { position: remembered_position() }

// How many times this tab has gone to another place.
pub var switches = 0

pub live world = @saved.value
pub live position = @bookmark.position_in(@world)
pub live place = @world.places[@position]
pub live birds = @place.flock.birds
pub live habitat = @place.run.habitat
pub live printed_key = key_to(@place.flock.birds)
pub live can_undo = @history.can_undo()
pub live can_redo = @history.can_redo()

// The first visit's world is standing in for one that couldn't be read. A tab that was open before
// the damage still has hers.
pub live is_standing_in = @saved.is_unreadable and @saved.found is none

fn bookmark_at(at: Int) -> Bookmark {
  Bookmark { position: at, name_stem: @world.places[at].name_stem }
}

fn Bookmark.position_in(self, within: World) -> Int {
  nearest = min(@position, within.places.size - 1)
  if within.places[nearest].name_stem == @name_stem { return nearest }
  within.places.find_where(it => it.name_stem == @name_stem) else nearest
}

// A reload finds this tab's place, and a new tab finds the one that was shown last.
fn remembered_position() -> Int {
  text = Storage.get(:session, "place") else Storage.get(:local, "place")
  text?.parse_digits(10) else 0
}

task remember_position {
  restart on @position, @place.name_stem

  @bookmark = bookmark_at(@position)
  _ = Storage.set(:session, "place", "{@position}")
  _ = Storage.set(:local, "place", "{@position}")
}

pub fn show(next: Int) {
  if next != @bookmark.position {
    @switches += 1
    end_gesture()
  }

  @bookmark = bookmark_at(next)
}

pub fn add_place() {
  var next = newest()
  next.add_place(@habitat, fresh_seed())
  take_step(next, from: @position, to: next.places.size - 1)
}

pub fn remove_place() {
  var next = newest()
  next.remove_place(@position)
  take_step(next, from: @position, to: min(@position, next.places.size - 1))
}

pub fn send(number: Int, to: Int) {
  destination = bookmark_at(to)
  var next = newest()
  there = destination.position_in(next)
  next.send(@position, number, there)
  take_step(next, from: there, to: there)
}

pub fn open(opened: World) {
  @saved.read_again()
  take_step(opened, from: @position, to: 0)
}

pub fn move_to(next: Habitat) { change(it => it.move_to(@position, next)) }

pub fn turn(dial: Dial, level: Level) {
  change(it => it.move_to(@position, turned(@habitat, dial, level)), gesture: :turning(dial))
}

fn turned(take dials: Habitat, dial: Dial, level: Level) -> Habitat {
  dials.level(dial) = level
  dials
}

pub fn name_place(name: Str) {
  change(it => it.name_place(@position, name), gesture: :typing)
}

pub fn end_gesture() { @unfinished = none }
pub fn regrow() { change(it => it.regrow(@position, fresh_seed())) }
pub fn start_new_family() { change(it => it.start_new_family(fresh_seed())) }

pub fn set_locked(number: Int, is_locked: Bool) {
  change(it => it.set_locked(@position, number, is_locked))
}

pub fn rename(number: Int, typed: Str) -> Refusal? {
  var refusal: Refusal? = none
  change(it => refusal = it.rename(@position, number, typed))
  refusal
}

pub fn unlock_all() { change(it => it.unlock_all(@position)) }

pub fn undo_step() {
  @saved.read_again()
  if @last_step is some(step) { restore(step.before) }
  @history.undo(edit @last_step)
}

pub fn redo_step() {
  @saved.read_again()
  if @history.redo(edit @last_step) and @last_step is some(step) { restore(step.after) }
}

fn restore(snapshot: Snapshot) {
  @saved.set(snapshot.world)
  show(snapshot.position)
  end_gesture()
}

// Saving moves the unreadable text to a key of its own, so she isn't told of it again. The slot
// saves only a value that has changed, so this makes a change that doesn't show, and takes it back.
pub fn accept_stand_in() {
  shown = newest()
  if not @is_standing_in { return }
  var renamed = copy shown
  renamed.name_place(0, " ")
  @saved.set(renamed)
  @saved.set(shown)
}

fn change(make_change: fn(edit World), gesture: Gesture? = none) {
  var next = newest()
  make_change(edit next)
  take_step(next, from: @position, to: @position, gesture: gesture)
}

// Undo will show the place at `from`, and Redo the one at `to`.
fn take_step(take next: World, from: Int, to: Int, gesture: Gesture? = none) {
  if next == @world { return }

  var before = Snapshot { world: @world, position: from }
  if gesture is not none and gesture == @unfinished and @last_step is some(begun) {
    before = begun.before
  } else {
    @history.record(@last_step)
  }

  after = Snapshot { world: next, position: to }
  restore(after)
  @last_step = Step { before, after }
  @unfinished = gesture
}

// A tab that was frozen may not have heard of another's save, so every change starts from this.
fn newest() -> World {
  @saved.read_again()
  @world
}

// Once another tab has changed the world, Undo here would erase its work.
fn forget_history() {
  @history.clear()
  @last_step = none
  end_gesture()
}

fn fresh_seed() -> u32 { u32(Random.below(1 << 32)) }
