// Works the page's controls as a person would, for the steps that several tests share.
import test_tabs { BrowserTab, css, open_blank_tab, open_tab }
import ./reading { feature_asked_in, go_to_plate }

pub const name_field = "Your name for it"

// Opens the page with this text as what the browser has saved.
pub fn open_saved(text: Str) -> BrowserTab {
  tab = open_blank_tab()
  tab.store(:local, "guide", text)
  tab.visit("/")
  tab
}

// The opening marsh, and a new place for each preset.
pub fn open_with(presets: [Str]) -> BrowserTab {
  tab = open_tab("/")
  for preset in presets {
    tab.click("Add a place")
    tab.click(preset)
  }

  tab
}

pub fn open_six_of_seeds() -> BrowserTab {
  tab = open_tab("/")
  for dial in ["Water", "Fruit", "Nectar", "Insects", "Worms", "Fish"] { tab.type(dial, "0") }
  for _ in 0..5 { tab.click("Add a place") }
  tab
}

// Six places with the widest names, and a bird that lives in them all. Plate 4 is shown.
pub fn open_crowded_world() -> BrowserTab {
  tab = open_six_of_seeds()
  for plate in 1..=6 {
    if plate == 1 { go_to_plate(tab, 1) } else { send_bird(tab, from: 1, number: 1, to: plate) }
    tab.type("Name", "W".repeat(30 + plate))
  }

  go_to_plate(tab, 4)
  tab
}

// This leaves the bird's view open.
pub fn propose(tab: BrowserTab, number: Int, name: Str) {
  tab.click(css("#name-{number}"))
  tab.type(name_field, name)
  tab.click("Rename")
}

pub fn rename(tab: BrowserTab, number: Int, name: Str) {
  propose(tab, number, name)
  expect tab.count(css(".naming [role=alert]")) == 0
  tab.click("Close")
}

pub fn send_bird(tab: BrowserTab, from: Int, number: Int, to: Int) {
  go_to_plate(tab, from)
  tab.click(css("#name-{number}"))
  tab.click("Send to plate {to}")
}

pub fn answer_truthfully(tab: BrowserTab, features: [Text]) {
  while tab.count(css(".question")) > 0 {
    tab.click(if features.has(feature_asked_in(tab, ".question")) { "Yes" } else { "No" })
  }
}

pub fn choose_file(tab: BrowserTab, contents: [u8]) {
  tab.add_file("chosen.json", "application/json", contents)
  tab.type(css("input[type=file]"), "chosen.json")
}

pub fn download(tab: BrowserTab, button: Str) -> Text {
  tab.click(button)
  tab.downloads().last()?.text() else panic("nothing was saved")
}

// Lays the page out for a phone, for a desk and for paper, and runs the check on each.
pub fn on_phone_desk_and_paper(tab: BrowserTab, check: fn(), phone_width: Int = 390) {
  for (width, is_printing) in [(phone_width, false), (1280, false), (794, true)] {
    tab.resize(width, 800)
    tab.set_printing(is_printing)
    check()
  }
}
