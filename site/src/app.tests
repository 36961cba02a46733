import test_tabs { BrowserTab, css, open_tab }
import ./testing/driving { download, rename }
import ./testing/reading { plate_features, plate_names }

with test_tabs

test "the plate has a dozen birds, and no two look the same" {
  tab = open_tab("/")
  expect plate_names(tab).size == 12
  expect Set.of(plate_features(tab)).size == 12
}

test "the example in README.md runs as it's shown" {
  tab = open_tab("/")
  expect tab.texts(css(".sheet-title")) == ["Birds of the Ysavel Marshes"]
  tab.click("Lagoon")
  tab.type("Name", "Far Tiree")
  expect tab.texts(css(".sheet-title")) == ["Birds of Far Tiree"]
  expect plate_names(tab)[2] == "3 Sandy Slopwit"
  rename(tab, 3, "Widow's Lantern")
  before = plate_features(tab)
  tab.click("Regrow 11 cousins")
  expect tab.texts(css(".locked h3")) == ["3 Widow's Lantern"]
  for i, look in plate_features(tab) { expect (look == before[i]) == (i == 2) }

  svg = download(tab, "Save picture").replace("&#39;", "'")
  expect svg.contains(">3 Widow's Lantern<") and svg.contains(">Key to the species<")
  expect tab.downloads()[0].name == "Birds of Far Tiree.svg"
}

test "each bird's pointers mark what it has and its nearest lookalike lacks" {
  tab = open_tab("/")
  birds = plate_features(tab)
  for i, bird in birds {
    caption = tab.texts(css("#bird-{i + 1} .lookalike"))[0]
    number = caption.replace("Most like no. ", "").replace(".", "").to_int() else panic("{caption}")
    shared = birds.map(other => if other == bird { 0 } else { bird.count(it => other.has(it)) })
    expect shared[number - 1] == shared.max()

    pointers = tab.texts(css("#bird-{i + 1} .pointer text"))
    expect not pointers.is_empty()
    expect pointers.all(mark => bird.has(mark) and not birds[number - 1].has(mark))
  }
}

test "on a phone, birds show above the controls, which fold away" {
  tab = open_tab("/")
  tab.resize(360, 740)
  expect not tab.overflows_horizontally(css("html"))
  scene = tab.bounding_box(css(".scene"))
  expect scene.y + scene.height < tab.bounding_box(css(".tray")).y

  expect tab.is_visible("Marsh")
  tab.click("Hide")
  expect not tab.is_visible("Marsh") and not tab.is_visible("Identify")
  tab.click("Show the controls")
  tab.click("Identify")
  expect tab.is_visible("12 birds left")
}

fn is_focus_in_view(tab: BrowserTab, height: Int) -> Bool {
  focused = tab.bounding_box(css(":focus"))
  is_in_tray = tab.count(css(".tray :focus")) == 1
  is_covered = not is_in_tray and focused.overlaps(tab.bounding_box(css(".tray")))
  not is_covered and 0.0 < focused.y + focused.height / 2.0 < F64(height)
}

test "in a narrow window, Tab doesn't leave the first bird's name under the tray" {
  tab = open_tab("/")
  tab.resize(800, 700)
  tab.press_in("Add a place", "tab")
  expect tab.is_focused(css("#bird-1 .name")) and is_focus_in_view(tab, 700)
}

test "whatever Tab stops at can be seen, in a window of any shape" {
  set_time_limit(3m)
  (width, height) = each((360, 740), (640, 360), (1280, 500))
  tab = open_tab("/")
  tab.resize(width, height)
  tab.focus("Habitat")
  while not tab.is_focused("go to K") {
    tab.press("tab")
    expect is_focus_in_view(tab, height)
  }
}

test "a printout has the birds and the key, but no controls" {
  tab = open_tab("/")
  expect tab.is_visible("Lock no. 1") and tab.is_visible("Print")
  tab.set_printing(true)
  expect tab.is_visible(css("#bird-12")) and tab.is_visible("Key to the species")
  expect not tab.is_visible("Lock no. 1") and not tab.is_visible("Print")
}

test "the page survives being poked at random" {
  set_time_limit(2m)
  tab = open_tab("/")
  tab.run_random_steps(60)
}
