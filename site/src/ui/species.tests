import test_tabs { css, open_tab }
import ../old_lagoon { old_lagoon, open_saved }
import ../reading { features_in, plate_features, plate_names }

with test_tabs

test "a species opens beside its lookalike, with the plate's pointers and every difference" {
  tab = open_tab("/")
  (names, looks) = (plate_names(tab), plate_features(tab))
  pointers = tab.texts(css("#bird-1 .pointer text"))
  caption = tab.texts(css("#bird-1 .lookalike"))
  tab.click(css("#bird-1 h3 button"))
  expect tab.texts(css("#species-name")) == [names[0]]
  expect features_in(tab, ".subject .figure") == looks[0]
  expect tab.texts(css("dialog .pointer text")) == pointers

  rival = looks.find(features_in(tab, ".rival .figure")) else panic("it isn't on the plate")
  expect caption == ["Most like no. {rival + 1}."]
  var contrasts = List<Text>()
  for i, own in looks[0] {
    if own != looks[rival][i] { contrasts.push("{own}, not {looks[rival][i]}") }
  }

  expect tab.texts(css(".rival li")) == contrasts
  tab.click(css(".rival button"))
  expect tab.texts(css("#species-name")) == [names[rival]]
  tab.press("escape")
  expect tab.count(css("dialog")) == 0
}

test "the differences aren't said to settle the species, since a third bird may have them all" {
  tab = open_saved(old_lagoon)
  third = plate_features(tab)[5]
  tab.click(css("#bird-8 h3 button"))
  expect tab.texts(css(".rival li")).map(it => third.has("{it.cut(',').0}")) == [true, true]
  expect tab.texts(css(".rival p"))[1] == "To tell no. 8 from no. 5, look for:"
}

test "a caught bird's pointers have their warning here too" {
  tab = open_saved(old_lagoon)
  tab.click(css("#bird-8 h3 button"))
  expect tab.texts(css("dialog .compare")) == ["Compare no. 6."]
  tab.click(css(".rival button"))
  expect tab.count(css("dialog .compare")) == 0
}
