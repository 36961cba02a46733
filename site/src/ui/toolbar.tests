import test_tabs { css, open_tab }

with test_tabs

test "the saved picture has the page's title, pointers, names and key, in order" {
  tab = open_tab("/")
  tab.click("Lagoon")
  tab.click("Save picture")
  file = tab.downloads()[0]
  expect file.name == "{tab.texts(css(".sheet-title"))[0]}.svg"

  var expected = tab.texts(css(".sheet-title, .plate .pointer text, .plate h3, .plate .latin"))
  leads = tab.texts(css(".lead"))
  for i, question in tab.texts(css(".asks")) {
    expected.extend([question, "Yes: {leads[2 * i]}", "No: {leads[2 * i + 1]}"])
  }

  svg = file.body.replace("&#39;", "'")
  var from = 0
  for words in expected {
    from += 1 + (svg[from..].find_bytes(">{words}<") else panic("{words} is missing"))
  }
}

test "a name with markup in it is saved as plain words" {
  tab = open_tab("/")
  tab.type("Name", "<Here> & There")
  tab.click("Save picture")
  expect tab.downloads()[0].body.contains(">Birds of &lt;Here&gt; &amp; There<")
}
