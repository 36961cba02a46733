import json
import test_tabs { BrowserTab, css, open_tab }
import ./rules/place { Place }
import ./rules/wording { description }
import ./testing/driving { open_saved }
import ./testing/old_saves { old_lagoon, old_marsh, old_world }
import ./testing/reading { go_to_plate, plate_features, plate_names }

with test_tabs

test "Undo brings back birds that were regrown by mistake, and Redo takes them away again" {
  tab = open_tab("/")
  first = plate_features(tab)
  tab.click("Marsh")
  expect tab.is_disabled("Undo") and tab.is_disabled("Redo")

  tab.click("Regrow all twelve")
  second = plate_features(tab)
  tab.click("Undo")
  expect plate_features(tab) == first and tab.is_disabled("Undo")
  tab.click("Redo")
  expect plate_features(tab) == second and tab.is_disabled("Redo")
}

test "Undo takes back the last 200 changes, and no more" {
  set_time_limit(3m)
  tab = open_tab("/")
  for _ in 0..201 { tab.click("Lock no. 1") }
  for _ in 0..200 { tab.click("Undo") }
  expect tab.is_disabled("Undo") and tab.attribute("Lock no. 1", "aria-pressed") == "true"
}

// Takes hold of the dial at the first of these levels, and lets go at the last.
fn drag_water(tab: BrowserTab, levels: [Int]) {
  width = tab.bounding_box("Water").width
  for i, level in levels {
    tab.point_at("Water", (0.1 + 0.2 * F64(level)) * width, 8.0)
    if i == 0 { tab.pointer_down() }
  }

  tab.pointer_up()
}

test "each drag of a dial is one step to undo" {
  tab = open_tab("/")
  drag_water(tab, [3, 2, 1])
  tab.type("Water", "0")
  tab.click("Undo")
  expect tab.value("Water") == "1"
  tab.click("Undo")
  expect tab.value("Water") == "3" and tab.is_disabled("Undo")
}

test "so is a drag that ends where it began" {
  tab = open_tab("/")
  tab.click("Lock no. 2")
  first = plate_features(tab)
  drag_water(tab, [3, 2, 3])
  second = plate_features(tab)
  drag_water(tab, [3, 0])
  tab.click("Undo")
  expect second != first and plate_features(tab) == second
}

type Handling = drag_away | drag_and_return | click | arrow_key

fn turn_water_down(tab: BrowserTab, handling: Handling, from: Int) {
  match handling {
    :drag_away => drag_water(tab, [from, 0, from - 1])
    :drag_and_return => drag_water(tab, [from, 0, from])
    :click => drag_water(tab, [from - 1])
    :arrow_key => tab.press_in("Water", "left")
  }
}

test "however a dial is handled, Undo stops at each guide that she let go at" {
  set_time_limit(3m)
  tab = open_tab("/")
  tab.click("Lock no. 2")
  var saves = List<Text?>()
  for handling in [Handling.all[each(0..4)], each(Handling.drag_away, Handling.arrow_key)] {
    saves.push(tab.stored(:local, "guide"))
    turn_water_down(tab, handling, tab.value("Water").to_int() else panic("it has no level"))
  }

  for earlier in saves.reversed() {
    tab.click("Undo")
    expect tab.stored(:local, "guide") == earlier
  }
}

test "the dials, the birds and the locks outlast a reload" {
  tab = open_tab("/")
  tab.click("Lock no. 2")
  tab.click("Prairie")
  tab.click("Regrow 11 cousins")
  looks = plate_features(tab)
  tab.reload()
  expect plate_features(tab) == looks and tab.value("Grass") == "4"
  expect tab.attribute("Lock no. 2", "aria-pressed") == "true"
}

test "a lock that's made in one tab holds in another, whose Undo can't erase it" {
  (one, other) = (open_tab("/"), open_tab("/"))
  one.click("Regrow all twelve")
  other.click("Lock no. 4")
  kept = plate_features(other)[3]
  expect one.is_disabled("Undo")
  one.click("Regrow 11 cousins")
  expect plate_features(one)[3] == kept and plate_features(other) == plate_features(one)
}

// Saves a lock, a name and a dial as another tab would, while this one is too fast asleep to hear.
fn miss_a_save(tab: BrowserTab) -> World {
  var missed = World(Habitat { ..Preset.lagoon.habitat(), fruit: 1 }, 1)
  missed.set_locked(0, 4, true)
  missed.name_place(0, "Far Tiree")
  tab.store(:local, "guide", json.encode(missed), is_heard: false)
  missed
}

test "a tab that slept through a lock doesn't regrow that bird" {
  tab = open_tab("/")
  kept = miss_a_save(tab).places[0].flock.birds[3]
  tab.click("Regrow all twelve")
  tab.reload()
  expect tab.texts(css(".locked h3")) == ["4 {kept.name.english()}"]
}

test "whichever control is used in such a tab, it keeps all that it wasn't asked to change" {
  set_time_limit(2m)
  tab = open_tab("/")
  control = each(
    "Prairie",
    "Grass",
    "Name",
    "Regrow all twelve",
    "New ancestor",
    "Lock no. 1",
    "Unlock all",
    "Undo",
    "Redo",
  )

  for step in ["Orchard", "Lock no. 2"] { tab.click(step) }
  if control != "Unlock all" { tab.click("Undo") }
  kept = miss_a_save(tab).places[0].flock.birds[3]
  if control is "Grass" | "Name" { tab.type(control, "3") } else { tab.click(control) }

  tab.reload()
  expect plate_names(tab)[3] == "4 {kept.name.english()}"
  expect tab.is_visible(css("#bird-4.locked")) == (control != "Unlock all")
  expect (tab.value("Name") == "Far Tiree") == (control != "Name")
  expect (tab.value("Fruit") == "1") == (control != "Prairie")
}

test "Undo in such a tab goes back as far as the save that it missed" {
  tab = open_tab("/")
  tab.click("Orchard")
  missed = miss_a_save(tab)
  for step in ["Prairie", "Undo"] { tab.click(step) }
  expect tab.stored(:local, "guide") == json.encode(missed) and tab.is_disabled("Undo")
}

test "a saved guide with two birds that look the same is set aside" {
  tab = open_tab("/")
  first = plate_features(tab)
  lagoon = Place(Preset.lagoon.habitat(), 1)
  looks = lagoon.flock.birds.map(bird => json.encode(bird.look))
  tab.store(:local, "guide", json.encode(lagoon))
  expect tab.value("Water") == "4"

  tab.store(:local, "guide", json.encode(lagoon).replace(looks[0], looks[1]))
  tab.reload()
  expect plate_features(tab) == first and tab.has_text(css("body"), "couldn't be read")
}

test "an older guide opens with its own birds, names and locks, and a lock renames nobody" {
  var older = json.decode<Place>(old_lagoon)
  older.flock.set_locked(3, true)
  tab = open_saved(json.encode(older))
  expect not tab.has_text(css("body"), "couldn't be read")
  tab.click("Lock no. 8")
  kept = older.flock.birds
  expect plate_names(tab) == kept.map(bird => "{bird.number} {bird.name.english()}")
  expect tab.texts(css(".plate .latin")) == kept.map(bird => bird.name.latin())
  expect plate_features(tab).map(it => it.join(", ")) == kept.map(bird => description(bird.look))
  expect tab.texts(css(".locked h3")) == ["3 Sandy Slopwit", "8 Dagger-billed Dunkard"]
}

test "a guide from before there were worlds opens as a world of one place" {
  tab = open_saved(old_marsh)
  expect not tab.has_text(css("body"), "couldn't be read")
  expect tab.texts(css(".locked h3")) == ["1 White-cheeked Stabbern", "7 Rosy Figgin"]
  for step in ["Prairie", "Undo"] { tab.click(step) }
  kept = json.decode<World>(tab.stored(:local, "guide") else "")
  expect kept.places == [json.decode<Place>(old_marsh)]
}

test "a world from before birds could be named opens as it was" {
  tab = open_saved(old_world)
  expect not tab.has_text(css("body"), "couldn't be read")
  expect tab.texts(css(".locked h3")) == ["1 White-cheeked Stabbern", "7 Rosy Figgin"]
  go_to_plate(tab, 2)
  expect tab.texts(css(".locked h3")) == ["2 Flag-tailed Husker", "9 White-cheeked Stabbern"]
  for step in ["Prairie", "Undo"] { tab.click(step) }
  expect tab.stored(:local, "guide") == old_world.replace("\n", "")
}

test "the page goes on working when nothing can be saved" {
  tab = open_tab("/")
  tab.set_storage_full(true)
  tab.click("Lock no. 1")
  tab.click("Lagoon")
  expect tab.value("Water") == "4" and tab.count(css(".locked")) == 1
}

test "changes that couldn't be saved aren't dropped for the last one that could" {
  tab = open_tab("/")
  tab.click("Prairie")
  tab.set_storage_full(true)
  for step in ["Lock no. 1", "Lagoon", "Orchard", "Undo"] { tab.click(step) }
  tab.set_storage_full(false)
  tab.click("Lock no. 2")
  tab.reload()
  expect tab.value("Water") == "4" and tab.count(css(".locked")) == 2
}
