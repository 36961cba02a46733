import test_tabs { css, open_tab }
import ../reading { plate_features }

with test_tabs

test "a preset sets every dial, and the title follows" {
  tab = open_tab("/")
  tab.click("Prairie")
  expect tab.texts(css(".reading"))
    == ["puddles", "head high", "teeming", "none", "scarce", "teeming", "some", "none"]
  expect tab.value("Grass") == "4"
  expect tab.texts(css(".sheet-title"))[0].ends_with(" Prairie")
  expect tab.is_visible("Twelve cousins from a land of puddles and head-high grass")
  expect tab.texts(css(".presets [aria-pressed=true]")) == ["Prairie"]
}

test "seed eaters get stout bills, and their legs grow with the grass" {
  tab = open_tab("/")
  for dial in Dial.all {
    tab.type(dial.label, if dial == :seeds { "4" } else { "0" })
  }

  expect plate_features(tab).all(bird => bird.has("conical bill") and bird.has("stubby legs"))
  tab.type("Grass", "2")
  expect plate_features(tab).all(bird => bird.has("medium legs"))
  tab.type("Grass", "4")
  expect plate_features(tab).all(bird => bird.has("stilt legs") and bird.has("long neck"))
}

test "turning a dial and turning it back brings back the same birds" {
  tab = open_tab("/")
  before = plate_features(tab)
  tab.type("Water", "0")
  expect plate_features(tab) != before
  tab.type("Water", "3")
  expect plate_features(tab) == before
}

test "a place with only fish on dry land says what's wrong, and still has a dozen birds" {
  tab = open_tab("/")
  expect tab.count(css(".warnings p")) == 0
  for dial in Dial.all {
    tab.type(dial.label, if dial == :fish { "4" } else { "0" })
  }

  expect tab.texts(css(".warnings p")) == [
    "With no water, the fish feed nobody.",
    "There's nothing to eat, so only scavengers evolve.",
  ]
  expect Set.of(plate_features(tab)).size == 12
  expect tab.texts(css(".habit")).all(habit => habit == "Lives on what the wind brings.")
}

test "a name of her own outlasts a new ancestor, and a blank one gives the made-up name back" {
  tab = open_tab("/")
  made_up = tab.texts(css(".sheet-title"))
  tab.type("Name", "  ")
  expect tab.texts(css(".sheet-title")) == made_up
  tab.type("Name", "Far Tiree")
  tab.click("New ancestor")
  expect tab.texts(css(".sheet-title")) == ["Birds of Far Tiree"]

  for _ in 0..2 { tab.click("Undo") }
  expect tab.texts(css(".sheet-title")) == made_up and tab.value("Name") == ""
}
