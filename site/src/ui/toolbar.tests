import test_tabs { css, open_tab }
import ../old_lagoon { old_lagoon, open_saved }

with test_tabs

test "the saved picture has the page's title, pointers, names and key, in order" {
  tab = open_tab("/")
  tab.click("Lagoon")
  tab.click("Save picture")
  file = tab.downloads()[0]
  expect file.name == "{tab.texts(css(".sheet-title"))[0]}.svg"

  var expected = tab.texts(css(".sheet-title, .plate .pointer text, .plate h3, .plate .latin"))
  leads = tab.texts(css(".lead"))
  for i, question in tab.texts(css(".asks")) {
    expected.extend([question, "Yes: {leads[2 * i]}", "No: {leads[2 * i + 1]}"])
  }

  svg = file.body.replace("&#39;", "'")
  var from = 0
  for words in expected {
    from += 1 + (svg[from..].find_bytes(">{words}<") else panic("{words} is missing"))
  }
}

test "the saved picture has the page's captions, as they are after a change" {
  tab = open_tab("/")
  for step in ["Lock no. 1", "Regrow 11 cousins", "Save picture"] { tab.click(step) }
  (habits, lookalikes) = (tab.texts(css(".plate .habit")), tab.texts(css(".plate .lookalike")))
  svg = tab.downloads()[0].text()
  texts = svg.split('>').list().map(piece => "{piece.cut('<').0}")
  expect texts.filter(text => text.contains("Most like"))
    == List.filled_by(12, i => "{habits[i]} {lookalikes[i]}")
  expect texts.has(tab.texts(css(".sheet header .intro"))[0])
}

test "the saved picture says which bird to compare, just after the lookalike" {
  tab = open_saved(old_lagoon)
  tab.click("Save picture")
  svg = tab.downloads()[0].text()
  texts = svg.split('>').list().map(piece => "{piece.cut('<').0}").filter(it => not it.is_blank())
  expect texts.filter(text => text.contains("Compare")) == ["Compare no. 6."]
  expect texts.join(" ").contains("ensifera Dives for fish. Most like no. 5. Compare no. 6.")
}

test "a name with markup in it is saved as plain words" {
  tab = open_tab("/")
  tab.type("Name", "<Here> & There")
  tab.click("Save picture")
  expect tab.downloads()[0].body.contains(">Birds of &lt;Here&gt; &amp; There<")
}
