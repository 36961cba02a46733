import test_tabs { BrowserTab, css, open_blank_tab, open_tab }
import ../testing/reading { plate_features, plate_names }

with test_tabs

test "a preset sets every dial, and the title follows" {
  tab = open_tab("/")
  tab.click("Prairie")
  expect tab.texts(css(".reading"))
    == ["puddles", "head high", "teeming", "none", "scarce", "teeming", "some", "none"]
  expect tab.value("Grass") == "4"
  expect tab.texts(css(".sheet-title"))[0].ends_with(" Prairie")
  expect tab.is_visible("Twelve cousins from a land of puddles and head-high grass")
  expect tab.texts(css(".presets [aria-pressed=true]")) == ["Prairie"]
}

test "the title names the landscape, which goes by the water, the grass and the fruit" {
  set_time_limit(2m)
  tab = open_tab("/")
  for (water, grass, fruit, landscape) in [
    (0, 0, 2, "Desert"), (1, 1, 2, "Barrens"), (1, 2, 2, "Steppe"), (2, 1, 2, "Mudflats"),
    (2, 3, 2, "Meadows"), (4, 3, 2, "Reedbeds"), (4, 3, 3, "Reedbeds"), (2, 3, 3, "Groves"),
  ] {
    for (dial, level) in [("Water", water), ("Grass", grass), ("Fruit", fruit)] {
      tab.type(dial, "{level}")
    }

    expect tab.texts(css(".sheet-title")) == ["Birds of the Ysavel {landscape}"]
  }
}

test "seed eaters get stout bills, and their legs grow with the grass" {
  tab = open_tab("/")
  for dial in Dial.all {
    tab.type(dial.label, if dial == :seeds { "4" } else { "0" })
  }

  expect plate_features(tab).all(bird => bird.has("conical bill") and bird.has("stubby legs"))
  tab.type("Grass", "2")
  expect plate_features(tab).all(bird => bird.has("medium legs"))
  tab.type("Grass", "4")
  expect plate_features(tab).all(bird => bird.has("stilt legs") and bird.has("long neck"))
}

test "turning a dial and turning it back brings back the same birds" {
  tab = open_tab("/")
  before = plate_features(tab)
  tab.type("Water", "0")
  expect plate_features(tab) != before
  tab.type("Water", "3")
  expect plate_features(tab) == before
}

test "a place with only fish on dry land says what's wrong, and still has a dozen birds" {
  tab = open_tab("/")
  expect tab.count(css(".warnings p")) == 0
  for dial in Dial.all {
    tab.type(dial.label, if dial == :fish { "4" } else { "0" })
  }

  expect tab.texts(css(".warnings p")) == [
    "With no water, the fish feed nobody.",
    "There's nothing to eat, so only scavengers evolve.",
  ]
  expect Set.of(plate_features(tab)).size == 12
  expect tab.texts(css(".habit")).all(habit => habit == "Lives on what the wind brings.")
}

test "a name of her own outlasts a new ancestor, and a blank one gives the made-up name back" {
  tab = open_tab("/")
  made_up = tab.texts(css(".sheet-title"))
  tab.type("Name", "  ")
  expect tab.texts(css(".sheet-title")) == made_up
  tab.type("Name", "Far Tiree")
  tab.click("New ancestor")
  expect tab.texts(css(".sheet-title")) == ["Birds of Far Tiree"]

  for _ in 0..2 { tab.click("Undo") }
  expect tab.texts(css(".sheet-title")) == made_up and tab.value("Name") == ""
}

fn open_phone() -> BrowserTab {
  tab = open_blank_tab()
  tab.add_touch_screen()
  tab.resize(390, 780)
  tab.visit("/")
  tab
}

// `from` is a share of the track's length, and the finger then goes so many pixels right and down.
fn swipe(tab: BrowserTab, dial: Str, from: F64, right: F64, down: F64) {
  track = tab.bounding_box(dial)
  (x, y) = (from * track.width, track.height / 2.0)
  tab.finger_down(dial, x, y)
  tab.finger_move(dial, x + right, y + down)
  tab.finger_up()
}

test "a swipe up from Fruit's track only scrolls, and a drag of its knob is one step" {
  set_time_limit(2m)
  tab = open_phone()
  tab.focus("Fruit")
  before = tab.bounding_box("Fruit")
  swipe(tab, "Fruit", 0.05, 0.0, -80.0)
  expect tab.bounding_box("Fruit").y < before.y - 40.0
  expect tab.attribute("Fruit", "aria-valuetext") == "some" and tab.value("Fruit") == "2"
  expect plate_names(tab)[6] == "7 Rosy Figgin" and tab.is_disabled("Undo")

  swipe(tab, "Fruit", 0.5, -0.5 * before.width, 0.0)
  expect tab.attribute("Fruit", "aria-valuetext") == "none" and tab.value("Fruit") == "0"
  tab.click("Undo")
  expect plate_names(tab)[6] == "7 Rosy Figgin" and tab.is_disabled("Undo")
}

test "no swipe up or down changes the world, wherever it starts and however it leans" {
  set_time_limit(3m)
  tab = open_phone()
  (from, right) = each((0.03, 0.0), (0.3, 25.0), (0.5, -25.0), (0.7, 0.0), (0.97, -10.0))
  for dial in Dial.all {
    level = tab.value(dial.label)
    tab.focus(dial.label)
    has_room_below = tab.bounding_box(dial.label).y < 650.0
    swipe(tab, dial.label, from, right, if has_room_below { 70.0 } else { -70.0 })
    expect tab.value(dial.label) == level and tab.is_disabled("Undo")
  }
}

test "nor does a finger that wavers before it scrolls, or is interrupted" {
  set_time_limit(2m)
  tab = open_phone()
  tab.focus("Grass")
  tab.finger_down("Grass", 5.0, 12.0)
  tab.cancel_touch()
  tab.finger_down("Grass", 5.0, 12.0)
  for (x, y) in [(9.0, 12.0), (9.0, -60.0), (120.0, 12.0)] { tab.finger_move("Grass", x, y) }
  tab.finger_up()
  expect tab.value("Grass") == "2" and tab.is_disabled("Undo")
}

type Turning = finger | mouse | arrow_keys

test "after a swipe, the dial still turns in every way" {
  set_time_limit(3m)
  tab = open_phone()
  tab.focus("Grass")
  swipe(tab, "Grass", 0.03, 0.0, 70.0)
  width = tab.bounding_box("Grass").width
  match Turning.all[each(0..3)] {
    :finger => swipe(tab, "Grass", 0.5, 0.5 * width, 10.0)
    :mouse => {
      tab.point_at("Grass", width - 5.0, 12.0)
      tab.pointer_down()
      tab.pointer_up()
    }
    :arrow_keys => for _ in 0..2 { tab.press_in("Grass", "right") }
  }

  expect tab.attribute("Grass", "aria-valuetext") == "head high"
}
