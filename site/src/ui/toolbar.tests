import html
import test_tabs { css, open_tab }
import ../testing/driving { download, open_saved, rename, send_bird }
import ../testing/old_saves { old_lagoon }
import ../testing/reading { go_to_plate }

with test_tabs

test "the saved picture has the page's title, pointers, names and key, in order" {
  tab = open_tab("/")
  tab.click("Lagoon")
  tab.click("Save picture")
  file = tab.downloads()[0]
  expect file.name == "{tab.texts(css(".sheet-title"))[0]}.svg"

  var expected = tab.texts(css(".sheet-title, .plate .pointer text, .plate h3, .plate .latin"))
  leads = tab.texts(css(".lead"))
  for i, question in tab.texts(css(".asks")) {
    expected.extend([question, "Yes: {leads[2 * i]}", "No: {leads[2 * i + 1]}"])
  }

  svg = file.body.replace("&#39;", "'")
  var from = 0
  for words in expected {
    from += 1 + (svg[from..].find_bytes(">{words}<") else panic("{words} is missing"))
  }
}

test "the saved picture has the page's captions, as they are after a change" {
  tab = open_tab("/")
  for step in ["Lock no. 1", "Regrow 11 cousins", "Save picture"] { tab.click(step) }
  (habits, lookalikes) = (tab.texts(css(".plate .habit")), tab.texts(css(".plate .lookalike")))
  svg = tab.downloads()[0].text()
  texts = svg.split('>').list().map(piece => "{piece.cut('<').0}")
  expect texts.filter(text => text.contains("Most like"))
    == List.filled_by(12, i => "{habits[i]} {lookalikes[i]}")
  expect texts.has(tab.texts(css(".sheet header .intro"))[0])
}

test "the saved picture says which bird to compare, just after the lookalike" {
  tab = open_saved(old_lagoon)
  tab.click("Save picture")
  svg = tab.downloads()[0].text()
  texts = svg.split('>').list().map(piece => "{piece.cut('<').0}").filter(it => not it.is_blank())
  expect texts.filter(text => text.contains("Compare")) == ["Compare no. 6."]
  expect texts.join(" ").contains("ensifera Dives for fish. Most like no. 5. Compare no. 6.")
}

test "a name with markup in it is saved as plain words" {
  tab = open_tab("/")
  tab.type("Name", "<Here> & There")
  tab.click("Save picture")
  expect tab.downloads()[0].body.contains(">Birds of &lt;Here&gt; &amp; There<")
}

// The words and the font size of each line in a saved picture.
fn lines_in(svg: Str) -> List<(Text, F64?)> {
  var lines = List<(Text, F64?)>(), words = "", size: F64? = none
  for token in html.tokens(svg) {
    match token {
      :start(tag) if tag.name == "text" => {
        words.clear()
        size = tag.get("font-size")?.to_float()
      }
      :text(more) => words.add(more)
      :end("text") => lines.push((words, size))
      else => continue
    }
  }

  lines
}

test "a place's name stops at 36 characters, and a long title is set smaller" {
  set_time_limit(2m)
  tab = open_tab("/")
  tab.focus("Name")
  for _ in 0..40 { tab.press("W") }
  expect tab.value("Name") == "W".repeat(36)
  expect lines_in(download(tab, "Save picture"))[0] == ("Birds of {"W".repeat(36)}", some(35.0))

  tab.type("Name", "the Little Isles of the Silent Still")
  expect lines_in(download(tab, "Save picture"))[0].1 == 51.0
  tab.click("Save world")
  expect tab.downloads().map(file => file.name) == [
    "Birds of {"W".repeat(36)}.svg",
    "Birds of the Little Isles of the Silent Still.svg",
    "Birds of Nowhere.json",
  ]
}

test "her long names for birds are set smaller, in the captions and in the key" {
  tab = open_tab("/")
  rename(tab, 1, "W".repeat(30))
  rename(tab, 2, "Little Lantern of the Shallows")
  lines = lines_in(download(tab, "Save picture"))
  for (number, in_caption, in_key) in [(1, 10.7, 11.8), (2, 18.5, 19.4), (3, 24.0, 20.0)] {
    name = tab.texts(css("#name-{number}"))[0]
    expect lines.filter(it => it.0.ends_with(name)).filter_map(it => it.1) == [in_caption, in_key]
  }
}

test "a caught vagrant that's on two plates has all its notes, on the page and in the picture" {
  set_time_limit(2m)
  tab = open_saved(old_lagoon)
  for step in ["Lock no. 5", "Lock no. 6", "Add a place"] { tab.click(step) }
  send_bird(tab, from: 1, number: 8, to: 2)
  go_to_plate(tab, 1)
  tab.type("Water", "0")
  latin = tab.texts(css("#bird-8 .latin"))[0]
  expect tab.texts(css("#bird-8 .caption p:not(.latin)")) == [
    "Dives for fish.",
    "A vagrant, with no living here.",
    "Also on plate 2.",
    "Most like no. 5. Compare no. 6.",
  ]

  lines = lines_in(download(tab, "Save picture")).map(it => it.0)
  start = 1 + (lines.find(latin) else panic("it isn't in the picture"))
  expect lines[start..start + 4] == [
    "Dives for fish. Most like no. 5.",
    "Compare no. 6.",
    "A vagrant, with no living here.",
    "Also on plate 2.",
  ]
}
