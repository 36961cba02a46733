import random
import test_tabs { BrowserTab, css, open_tab }
import ../rules/habitat { Dial }
import ../rules/look { Part }
import ../rules/wording { words }
import ../testing/driving { on_phone_desk_and_paper, open_saved }
import ../testing/old_saves { old_lagoon }
import ../testing/proofreading { expect_true_pointers }
import ../testing/reading { plate_entries, plate_names }

with test_tabs

fn expect_true_plate(tab: BrowserTab) {
  entries = plate_entries(tab)
  expect_true_pointers(entries)
  for i, entry in entries {
    spoken = tab.attribute(css("#bird-{i + 1} .figure"), "aria-label") else ""
    expect spoken.ends_with(" Pointers mark: {entry.pointers.join(", ")}.")
  }
}

test "the pointers and captions follow the birds through every kind of change" {
  set_time_limit(2m)
  tab = open_tab("/")
  for step in ["New ancestor", "Lock no. 3", "Regrow 11 cousins", "Undo", "Redo", "Orchard"] {
    tab.click(step)
    expect_true_plate(tab)
  }

  tab.type("Water", "4")
  expect_true_plate(tab)
  tab.click("Unlock all")
  expect_true_plate(tab)
  tab.reload()
  expect_true_plate(tab)
  open_tab("/").click("Prairie")
  expect tab.value("Grass") == "4"
  expect_true_plate(tab)
}

test "a locked bird gets new pointers when its lookalike is regrown, and the old ones on Undo" {
  tab = open_tab("/")
  tab.click("Lock no. 1")
  before = plate_entries(tab)
  tab.click("Orchard")
  after = plate_entries(tab)
  expect after[0].features == before[0].features
  expect after[0].pointers != before[0].pointers and after[0].lookalike != before[0].lookalike
  expect_true_pointers(after)
  tab.click("Undo")
  expect plate_entries(tab) == before
}

test "the pointers and captions stay true through a long session" {
  set_time_limit(3m)
  tab = open_tab("/")
  var rng = random.new(5)
  for _ in 0..40 {
    buttons: List<Text> = [
      "Lock no. {rng.between(1, 12)}",
      css(".breeding .primary"),
      "Undo",
      "Redo",
    ]
    button = buttons[rng.below(4)]
    if rng.chance(0.8) and tab.is_enabled(button) {
      tab.click(button)
    } else {
      tab.type(Dial.all[rng.below(8)].label, "{rng.between(0, 4)}")
    }

    expect_true_pointers(plate_entries(tab))
  }
}

fn expect_none_caught(tab: BrowserTab) {
  expect not tab.has_text(css(".plate"), "Compare")
  plate = plate_entries(tab)
  for bird in plate {
    for other in bird.closest_on(plate) {
      expect bird.pointers.filter(mark => other.features.has(mark)) == []
    }
  }
}

fn expect_telling_names(tab: BrowserTab) {
  (plate, latin) = (plate_entries(tab), tab.texts(css(".plate .latin")))
  epithets = plate_names(tab).map(name => "{name.split(' ').list()[1]}")
  for i, bird in plate {
    unshared = bird.features.filter(label => not plate[bird.lookalike - 1].features.has(label))
    held = epithets[..i] + epithets[i + 1..]
    free = Part.all
      .flat_map(part => part.forms())
      .filter(it => unshared.has("{words(it).label}") and not held.has("{words(it).epithet}"))
    ornaments = free.filter(it => not it.is_plain())
    best = if ornaments.is_empty() { free } else { ornaments }
    expect not held.has(epithets[i])
    expect best.is_empty()
      or best.any(it => epithets[i] == words(it).epithet and latin[i].ends_with(words(it).latin))
  }
}

test "on a first visit to each preset, pointers rule out every tie, and names help too" {
  tab = open_tab("/")
  tab.click(each("Marsh", "Prairie", "Lagoon", "Orchard"))
  expect_none_caught(tab)
  expect_telling_names(tab)
}

test "so they do in fifty regrowths of twelve birds that feed alike" {
  set_time_limit(3m)
  tab = open_tab("/")
  for dial in ["Water", "Fruit", "Nectar", "Insects", "Worms", "Fish"] { tab.type(dial, "0") }
  for _ in 0..50 {
    tab.click("Regrow all twelve")
    expect_none_caught(tab)
    expect_telling_names(tab)
  }
}

test "a caught bird in an older guide keeps its pointers, and says which bird to compare" {
  tab = open_saved(old_lagoon)
  expect tab.texts(css("#bird-8 h3, #bird-8 .pointer text"))
    == ["forked tail", "black mask", "8 Dagger-billed Dunkard"]
  expect tab.texts(css("#bird-8 .lookalike")) == ["Most like no. 5. Compare no. 6."]
  expect_true_plate(tab)
}

test "a locked bird stays caught by locked birds, and no other bird is" {
  set_time_limit(2m)
  tab = open_saved(old_lagoon)
  for number in [5, 6, 8] { tab.click("Lock no. {number}") }
  (before, names) = (plate_entries(tab), tab.texts(css(".locked h3, .locked .latin")))
  for _ in 0..20 {
    tab.click("Regrow 9 cousins")
    plate = plate_entries(tab)
    expect_true_pointers(plate)
    expect [4, 5, 7].all(i => plate[i].features == before[i].features)
    expect tab.texts(css(".locked h3, .locked .latin")) == names
    expect plate.filter(bird => not bird.compared.is_empty()) == [plate[7]]
  }
}

test "it's freed if one of those is regrown, and caught again on Undo" {
  tab = open_saved(old_lagoon)
  before = plate_entries(tab)
  for step in ["Lock no. 5", "Lock no. 8", "Regrow 10 cousins"] { tab.click(step) }
  expect_none_caught(tab)
  tab.click("Undo")
  expect plate_entries(tab) == before and tab.texts(css(".compare")) == ["Compare no. 6."]
}

test "its warning is clear of all else, on a phone, in a wide window and on paper" {
  set_time_limit(2m)
  tab = open_saved(old_lagoon)
  on_phone_desk_and_paper(tab, () => {
    expect tab.is_visible("Compare no. 6.")
    note = tab.bounding_box(css(".compare"))
    others = css(".specimen:not(#bird-8), #bird-8 :is(.figure, h3, .latin, .habit, .lock)")
    expect not tab.bounding_boxes(others).any(other => other.overlaps(note))
  }, phone_width: 320)
}
