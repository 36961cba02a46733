import test_tabs { BrowserTab, css, open_tab }
import ../testing/driving {
  answer_truthfully, choose_file, download, name_field, on_phone_desk_and_paper, open_saved,
  propose, rename,
}
import ../testing/old_saves { old_twins, old_world }
import ../testing/reading { birds_on, go_to_plate, plate_entries, plate_features, plate_names }

with test_tabs

fn locked(tab: BrowserTab) -> List<Text> { tab.texts(css(".locked h3")) }

test "her name stands in everywhere, and comes and goes with its lock in one step" {
  set_time_limit(2m)
  tab = open_tab("/")
  (entries, questions) = (plate_entries(tab), tab.texts(css(".asks")))
  propose(tab, 1, "Widow's Lantern")
  expect tab.texts(css("#species-name")) == ["1 Widow's Lantern"]
  tab.click("Close")
  expect tab.texts(css(".locked h3, .locked .latin")) == ["1 Widow's Lantern", "Hastaria leucotis"]
  expect plate_entries(tab) == entries and tab.texts(css(".asks")) == questions
  for part in [".lead", ".tree b"] { expect tab.texts(css(part)).has("1 Widow's Lantern") }
  expect not tab.has_text(css("body"), "White-cheeked Stabbern")

  svg = download(tab, "Save picture").replace("&#39;", "'")
  expect svg.contains(">1 Widow's Lantern<") and svg.contains(": 1 Widow's Lantern<")
  expect not svg.contains("White-cheeked Stabbern")

  tab.click(css("#name-2"))
  expect tab.texts(css("#species-name, .rival button"))
    == ["2 Ruby-throated Stabbern", "1 Widow's Lantern"]
  for step in ["Close", "Undo"] { tab.click(step) }
  expect plate_names(tab)[0] == "1 White-cheeked Stabbern" and locked(tab).is_empty()
  tab.click("Redo")
  expect locked(tab) == ["1 Widow's Lantern"]
}

test "Identify ends at her name, and her answers outlast a renaming" {
  tab = open_tab("/")
  rename(tab, 1, "Widow's Lantern")
  tab.click("Identify")
  answer_truthfully(tab, plate_features(tab)[0])
  expect tab.texts(css(".verdict")) == ["It's no. 1, the Widow's Lantern."]
  rename(tab, 1, "Reed Ghost")
  expect tab.texts(css(".verdict")) == ["It's no. 1, the Reed Ghost."]
}

test "the name stays while the bird is locked, and goes when it's regrown" {
  set_time_limit(3m)
  tab = open_tab("/")
  rename(tab, 1, "Widow's Lantern")
  var cousins = 0
  for _ in 0..20 {
    tab.click("Regrow 11 cousins")
    (names, habits) = (plate_names(tab), tab.texts(css(".plate .habit")))
    expect names[0] == "1 Widow's Lantern"
    for i in 1..12 {
      expect names[i].ends_with(" Stabbern") == (habits[i] == habits[0])
      if habits[i] == habits[0] { cousins += 1 }
    }
  }

  expect cousins > 0
  tab.click("Orchard")
  expect locked(tab) == ["1 Widow's Lantern"] and tab.count(css("#bird-1 .vagrant")) == 1
  for step in ["Lock no. 1", "Regrow all twelve", css("#name-1")] { tab.click(step) }
  expect not tab.has_text(css("body"), "Widow's Lantern") and tab.value(name_field) == ""
}

test "spaces are tidied, the same name is no step, and no name leaves the lock" {
  tab = open_tab("/")
  tab.click(css("#name-7"))
  for (typed, kept) in [
    ("  Plum  Thief  ", "Plum Thief"), ("Plum Thief ", "Plum Thief"), ("   ", ""),
  ] {
    tab.type(name_field, typed)
    tab.press_in(name_field, "enter")
    expect tab.value(name_field) == kept and tab.is_focused(name_field)
    expect locked(tab) == [if kept.is_empty() { "7 Rosy Figgin" } else { "7 Plum Thief" }]
  }

  for step in ["Close", "Undo", css("#name-7")] { tab.click(step) }
  expect locked(tab) == ["7 Plum Thief"] and tab.value(name_field) == "Plum Thief"
  for step in ["Close", "Undo"] { tab.click(step) }
  expect plate_names(tab)[6] == "7 Rosy Figgin" and locked(tab).is_empty()
  expect tab.is_disabled("Undo")
}

test "typing alone changes nothing, and doesn't follow her to the lookalike" {
  tab = open_tab("/")
  names = plate_names(tab)
  tab.click(css("#name-5"))
  tab.type(name_field, "Mud Piper")
  tab.click(css(".rival button"))
  expect tab.value(name_field) == ""
  tab.click("Close")
  expect plate_names(tab) == names and locked(tab).is_empty() and tab.is_disabled("Undo")
}

test "a refusal says why, keeps what she typed, and changes nothing" {
  set_time_limit(2m)
  tab = open_saved(old_world)
  rename(tab, 7, "Plum Thief")
  tab.reload()
  saved = tab.stored(:local, "guide")
  for (typed, why) in [
    ("W".repeat(31), "That's too long. A name can have up to 30 characters."),
    (" Plum  Thief", "No. 7 already has that name."),
    ("Moss Zester", "No. 7 on plate 2 already has that name."),
    ("Rosy Figgin", "That's the made-up name of no. 7, which may need it back."),
  ] {
    propose(tab, 2, typed)
    expect tab.texts(css(".naming [role=alert]")) == [why] and tab.value(name_field) == typed
    tab.click(css(".rival button"))
    expect tab.count(css(".naming [role=alert]")) == 0
    tab.click("Close")
    expect tab.stored(:local, "guide") == saved and tab.is_disabled("Undo")
  }
}

test "markup in a name is just characters" {
  tab = open_tab("/")
  rename(tab, 3, `Tom & <b>"Söhne"</b> 2`)
  expect locked(tab) == [`3 Tom & <b>"Söhne"</b> 2`] and tab.count(css(".name b")) == 0
  svg = download(tab, "Save picture").replace("&quot;", `"`).replace("&#34;", `"`)
  expect svg.contains(`>3 Tom &amp; &lt;b&gt;"Söhne"&lt;/b&gt; 2<`) and not svg.contains("<b>")
}

test "her names outlast a reload, and go with a saved world" {
  set_time_limit(2m)
  (home, away) = (open_tab("/"), open_tab("/", browser: "away"))
  rename(home, 1, "Widow's Lantern")
  home.click("Add a place")
  rename(home, 4, "Reed Ghost")
  home.reload()
  choose_file(away, download(home, "Save world"))
  for tab in [home, away] {
    go_to_plate(tab, 2)
    expect locked(tab) == ["4 Reed Ghost"]
    go_to_plate(tab, 1)
    expect locked(tab) == ["1 Widow's Lantern"]
  }

  rename(away, 1, "")
  expect locked(away) == ["1 White-cheeked Stabbern"]
}

test "in an older world, a bird on two plates is renamed on both, and one Undo restores both" {
  tab = open_saved(old_world)
  rename(tab, 1, "Widow's Lantern")
  expect birds_on(tab, 2)[8].english == "Widow's Lantern"
  tab.click("Undo")
  expect tab.stored(:local, "guide") == old_world.replace("\n", "")
}

test "a bird takes her name along when it's sent" {
  tab = open_saved(old_world)
  rename(tab, 7, "Plum Thief")
  for step in [css("#name-7"), "Send to plate 2"] { tab.click(step) }
  expect locked(tab).any(name => name.ends_with(" Plum Thief"))
}

test "two tabs can't give one name to two birds, even if one of them slept through it" {
  set_time_limit(2m)
  (one, other) = (open_tab("/"), open_tab("/"))
  other.click(css("#name-1"))
  rename(one, 1, "Reed Ghost")
  expect other.value(name_field) == "Reed Ghost"

  sleeper = open_tab("/", browser: "asleep")
  sleeper.store(:local, "guide", one.stored(:local, "guide"), is_heard: false)
  propose(sleeper, 2, "Reed Ghost")
  expect sleeper.texts(css(".naming [role=alert]")) == ["No. 1 already has that name."]
  expect sleeper.value(name_field) == "Reed Ghost" and locked(sleeper) == ["1 Reed Ghost"]
}

test "a new bird doesn't take a name that hers only seems to differ from" {
  tab = open_tab("/")
  rename(tab, 1, "Sandy Slopwit\u{200b}")
  tab.click("Lagoon")
  rename(tab, 2, "Black 🐦\u{200d}⬛")
  expect plate_names(tab)[..3]
    == ["1 Sandy Slopwit\u{200b}", "2 Black 🐦\u{200d}⬛", "3 Spoon-billed Slopwit"]
}

test "a name in which nothing shows is no name" {
  tab = open_tab("/")
  rename(tab, 1, "\u{200b}")
  expect plate_names(tab)[0] == "1 White-cheeked Stabbern" and locked(tab).is_empty()
  expect tab.is_disabled("Undo")
  for name in ["Reed Ghost", "\u{200b} \u{2060}"] { rename(tab, 1, name) }
  expect locked(tab) == ["1 White-cheeked Stabbern"]
}

test "a world that was saved with such names opens without them, from a file or the browser" {
  set_time_limit(2m)
  (home, away) = (open_saved(old_twins), open_tab("/", browser: "away"))
  choose_file(away, old_twins)
  for tab in [home, away] {
    expect locked(tab) == ["1 White-cheeked Stabbern", "5 Plain-winged Dunkard", "6 Plum Thief"]
    expect plate_names(tab)[2] == "3 Sandy Slopwit" and tab.count(css(".toast")) == 0
  }
}

// Each of these is within its own part of the page, so it's clear of its neighbors' text.
fn expect_within(tab: BrowserTab, parts: Str, name: Str) {
  for part in [parts, "{parts} {name}"] { expect tab.count(css(part)) > 0 }
  rooms = tab.bounding_boxes(css(parts))
  for box in tab.bounding_boxes(css("{parts} {name}")) {
    expect rooms.any(
      room => room.x <= box.x + 1.0
        and box.x + box.width <= room.x + room.width + 1.0
        and room.y <= box.y + 1.0
        and box.y + box.height <= room.y + room.height + 1.0
    )
  }
}

fn open_with_widest_names() -> BrowserTab {
  tab = open_tab("/")
  rename(tab, 1, "W".repeat(30))
  rename(tab, 2, "Ж".repeat(30))
  tab
}

test "the widest names show whole and clear, on a phone, a desk and paper" {
  set_time_limit(3m)
  tab = open_with_widest_names()
  on_phone_desk_and_paper(tab, () => {
    for name in ["1 {"W".repeat(30)}", "2 {"Ж".repeat(30)}"] {
      expect tab.texts(css(".name, .lead, .tree b")).count(it => it == name) == 3
    }

    for part in ["html", ".plate", "#bird-1", "#bird-2", ".couplets", ".tree"] {
      expect not tab.overflows_horizontally(css(part))
    }

    expect_within(tab, ".specimen", ".name")
    expect_within(tab, ".answer", ".lead")
    expect_within(tab, ".living", "b")
  })
}

test "they fit the enlarged view and Identify too, and the field isn't printed" {
  set_time_limit(3m)
  tab = open_with_widest_names()
  tab.click("Identify")
  answer_truthfully(tab, plate_features(tab)[0])
  for width in [390, 1280] {
    tab.resize(width, 800)
    expect not tab.overflows_horizontally(css(".panel"))
    propose(tab, 1, "W".repeat(31))
    expect not tab.overflows_horizontally(css("dialog"))
    expect_within(tab, "dialog .rival", "button")
    tab.click("Close")
  }

  tab.click(css("#name-1"))
  expect tab.is_visible("Rename")
  tab.set_printing(true)
  expect tab.is_visible(css("#species-name")) and not tab.is_visible("Rename")
}

test "the fields run in the direction of the first letter too" {
  tab = open_tab("/")
  (name, direction) = each(("7 כוכבים", "rtl"), ("7 Stars", "ltr"), ("", "ltr"))
  tab.type("Name", name)
  tab.click(css("#name-1"))
  tab.type(name_field, name)
  for id in ["#place-name", "#bird-name"] { expect tab.attribute(css(id), "dir") == direction }
}
