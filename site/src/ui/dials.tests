import test_tabs { BrowserTab, css, open_blank_tab, open_tab }
import ../reading { plate_features, plate_names }

with test_tabs

test "a preset sets every dial, and the title follows" {
  tab = open_tab("/")
  tab.click("Prairie")
  expect tab.texts(css(".reading"))
    == ["puddles", "head high", "teeming", "none", "scarce", "teeming", "some", "none"]
  expect tab.value("Grass") == "4"
  expect tab.texts(css(".sheet-title"))[0].ends_with(" Prairie")
  expect tab.is_visible("Twelve cousins from a land of puddles and head-high grass")
  expect tab.texts(css(".presets [aria-pressed=true]")) == ["Prairie"]
}

test "seed eaters get stout bills, and their legs grow with the grass" {
  tab = open_tab("/")
  for dial in Dial.all {
    tab.type(dial.label, if dial == :seeds { "4" } else { "0" })
  }

  expect plate_features(tab).all(bird => bird.has("conical bill") and bird.has("stubby legs"))
  tab.type("Grass", "2")
  expect plate_features(tab).all(bird => bird.has("medium legs"))
  tab.type("Grass", "4")
  expect plate_features(tab).all(bird => bird.has("stilt legs") and bird.has("long neck"))
}

test "turning a dial and turning it back brings back the same birds" {
  tab = open_tab("/")
  before = plate_features(tab)
  tab.type("Water", "0")
  expect plate_features(tab) != before
  tab.type("Water", "3")
  expect plate_features(tab) == before
}

test "a place with only fish on dry land says what's wrong, and still has a dozen birds" {
  tab = open_tab("/")
  expect tab.count(css(".warnings p")) == 0
  for dial in Dial.all {
    tab.type(dial.label, if dial == :fish { "4" } else { "0" })
  }

  expect tab.texts(css(".warnings p")) == [
    "With no water, the fish feed nobody.",
    "There's nothing to eat, so only scavengers evolve.",
  ]
  expect Set.of(plate_features(tab)).size == 12
  expect tab.texts(css(".habit")).all(habit => habit == "Lives on what the wind brings.")
}

test "a name of her own outlasts a new ancestor, and a blank one gives the made-up name back" {
  tab = open_tab("/")
  made_up = tab.texts(css(".sheet-title"))
  tab.type("Name", "  ")
  expect tab.texts(css(".sheet-title")) == made_up
  tab.type("Name", "Far Tiree")
  tab.click("New ancestor")
  expect tab.texts(css(".sheet-title")) == ["Birds of Far Tiree"]

  for _ in 0..2 { tab.click("Undo") }
  expect tab.texts(css(".sheet-title")) == made_up and tab.value("Name") == ""
}

fn open_phone() -> BrowserTab {
  tab = open_blank_tab()
  tab.add_touch_screen()
  tab.resize(390, 780)
  tab.visit("/")
  tab
}

// `from` is a share of the track's length, and the finger then goes so many pixels right and down.
fn swipe(tab: BrowserTab, dial: Str, from: F64, right: F64, down: F64) {
  track = tab.bounding_box(dial)
  (x, y) = (from * track.width, track.height / 2.0)
  tab.finger_down(dial, x, y)
  tab.finger_move(dial, x + right, y + down)
  tab.finger_up()
}

test "a swipe up from Fruit's track only scrolls, and a drag of its knob is one step" {
  set_time_limit(2m)
  tab = open_phone()
  tab.focus("Fruit")
  before = tab.bounding_box("Fruit")
  swipe(tab, "Fruit", 0.05, 0.0, -80.0)
  expect tab.bounding_box("Fruit").y < before.y - 40.0
  expect tab.attribute("Fruit", "aria-valuetext") == "some" and tab.value("Fruit") == "2"
  expect plate_names(tab)[6] == "7 Rosy Figgin" and tab.is_disabled("Undo")

  swipe(tab, "Fruit", 0.5, -0.5 * before.width, 0.0)
  expect tab.attribute("Fruit", "aria-valuetext") == "none" and tab.value("Fruit") == "0"
  tab.click("Undo")
  expect plate_names(tab)[6] == "7 Rosy Figgin" and tab.is_disabled("Undo")
}
