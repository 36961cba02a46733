import test_tabs { BrowserTab, css, open_tab }
import ../testing/driving { open_six_of_seeds, open_with }
import ../testing/reading {
  Seen, all_birds, birds_on, features_in, go_to_plate, place_list, plate_features, plate_names,
  shown_plate,
}

with test_tabs

fn expect_all_distinct(birds: [Seen]) {
  for i, a in birds {
    expect not a.caption.contains("Compare")
    for b in birds[..i] {
      expect a.english != b.english and a.latin != b.latin
      expect a.features.count(it => not b.features.has(it)) >= 2
    }
  }
}

test "a first visit has one place, which can't be removed" {
  tab = open_tab("/")
  expect place_list(tab) == ["1 the Ysavel Marshes"] and tab.is_disabled("Remove this place")
  expect tab.texts(css(".sheet-title")) == ["Birds of the Ysavel Marshes"]
}

fn first_forebears(tab: BrowserTab) -> List<List<Text>> {
  items = [0, 1, 2].map(depth => ".tree > li{" > ul > li:first-child".repeat(depth)} > div")
  expect items.map(it => tab.texts(css("{it} b"))[0]) == ["The ancestor", "Waders", "Hastaria"]
  items.map(it => features_in(tab, "{it} svg"))
}

test "a lagoon beside the marsh has new birds of the same family, and never disturbs it" {
  set_time_limit(2m)
  tab = open_tab("/")
  (marsh, forebears) = (birds_on(tab, 1), first_forebears(tab))
  for step in ["Add a place", "Lagoon"] { tab.click(step) }
  expect shown_plate(tab) == 2 and first_forebears(tab) == forebears

  lagoon = birds_on(tab, 2)
  expect_all_distinct(marsh + lagoon)
  spearers = lagoon.filter(bird => bird.caption.contains("Spears fish"))
  expect not spearers.is_empty() and spearers.all(bird => bird.english.ends_with(" Stabbern"))

  for level in ["1", "4"] { tab.type("Water", level) }
  expect birds_on(tab, 2) == lagoon
  for _ in 0..20 { tab.click("Regrow all twelve") }
  expect birds_on(tab, 1) == marsh
}

fn expect_72_of_one_genus(birds: [Seen]) {
  expect birds.size == 72
  expect Set.of(birds.map(bird => "{bird.english.split(' ').list()[1]}")).size == 1
  expect_all_distinct(birds)
}

test "six places of seed eaters stay distinct through regrowth and a new ancestor" {
  set_time_limit(3m)
  tab = open_six_of_seeds()
  expect tab.is_disabled("Add a place")
  expect_72_of_one_genus(all_birds(tab))

  go_to_plate(tab, 3)
  for _ in 0..20 { tab.click("Regrow all twelve") }
  regrown = all_birds(tab)
  expect_72_of_one_genus(regrown)

  tab.click("New ancestor")
  renewed = all_birds(tab)
  expect_72_of_one_genus(renewed)
  for i in 0..72 by 12 { expect renewed[i..i + 12] != regrown[i..i + 12] }
  tab.click("Undo")
  expect all_birds(tab) == regrown
}

test "removing a place shows the next, or else the previous" {
  tab = open_with(["Lagoon", "Orchard"])
  go_to_plate(tab, 2)
  tab.click("Remove this place")
  expect shown_plate(tab) == 2 and tab.value("Fruit") == "4"
  tab.click("Remove this place")
  expect place_list(tab) == ["1 the Ysavel Marshes"]
}

test "a lock anywhere holds up a new ancestor, and the page says where" {
  tab = open_with(["Lagoon", "Orchard"])
  for plate in [3, 1] {
    go_to_plate(tab, plate)
    tab.click("Lock no. 2")
  }

  expect tab.is_visible("For a new ancestor, unlock the birds on plates 1 and 3.")
  tab.click("Unlock all")
  expect tab.is_visible("For a new ancestor, unlock the birds on plate 3.")
  expect tab.is_disabled("New ancestor")
}

test "Undo and Redo show the place that changed, wherever she has gone since" {
  (control, after) =
    each(("Prairie", 2), ("Lock no. 1", 2), ("Remove this place", 2), ("Add a place", 4))
  tab = open_with(["Lagoon", "Orchard"])
  go_to_plate(tab, 2)
  before = tab.texts(css("main"))
  tab.click(control)
  changed = tab.texts(css("main"))
  for _ in 0..2 {
    go_to_plate(tab, 1)
    tab.click("Undo")
    expect shown_plate(tab) == 2 and tab.texts(css("main")) == before
    go_to_plate(tab, 3)
    tab.click("Redo")
    expect shown_plate(tab) == after and tab.texts(css("main")) == changed
  }
}

test "switching restarts Identify, even if she comes straight back" {
  tab = open_with(["Lagoon"])
  for step in ["Identify", "Spot a mystery bird", "Yes"] { tab.click(step) }
  go_to_plate(tab, 2)
  expect tab.count(css(".trail li, .spyglass")) == 2
  for plate in [1, 2] {
    go_to_plate(tab, plate)
    expect tab.is_visible("12 birds left") and tab.count(css(".trail li, .spyglass")) == 0
  }
}

test "each tab keeps its own place, through a reload, and a switch leaves the other's Undo" {
  one = open_with(["Lagoon", "Orchard"])
  other = open_tab("/")
  expect shown_plate(other) == 3
  go_to_plate(other, 2)
  expect one.is_enabled("Undo")
  for tab in [one, other] { tab.reload() }
  expect shown_plate(one) == 3 and shown_plate(other) == 2
}

test "a tab that slept through a removal still changes the place that it showed" {
  tab = open_with(["Lagoon", "Orchard"])
  go_to_plate(tab, 1)
  tab.click("Remove this place")
  without_marsh = tab.stored(:local, "guide")
  tab.click("Undo")
  go_to_plate(tab, 2)
  tab.reload()
  tab.store(:local, "guide", without_marsh, is_heard: false)
  tab.type("Grass", "0")
  expect shown_plate(tab) == 1 and tab.value("Fish") == "4" and tab.value("Grass") == "0"
}
