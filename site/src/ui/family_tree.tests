import test_tabs { BrowserTab, css, open_tab }
import ../testing/reading { features_in, plate_features, plate_names }

with test_tabs

// Checks each caption below this item against the two drawings, and returns the living species.
fn descendants(tab: BrowserTab, item: Str) -> List<(Text, List<Text>)> {
  look = features_in(tab, "{item} > div svg")
  children = tab.count(css("{item} > ul > li"))
  if children == 0 { return [(tab.texts(css("{item} b"))[0], look)] }

  var found = List<(Text, List<Text>)>()
  for nth in 1..=children {
    child = "{item} > ul > li:nth-child({nth})"
    gained = features_in(tab, "{child} > div svg").filter(feature => not look.has(feature))
    expect tab.texts(css("{child} > div .gains")) == [gained.join(", ")]
    found.append(descendants(tab, child))
  }

  found
}

test "one ancestor leads to all twelve birds, by the changes that are listed" {
  tab = open_tab("/")
  ancestor = features_in(tab, ".tree > li > div svg")
  for step in ["Lock no. 12", "Lagoon", "Regrow 11 cousins"] {
    tab.click(step)
    (names, looks) = (plate_names(tab), plate_features(tab))
    expect descendants(tab, ".tree > li").sorted()
      == List.filled_by(12, i => (names[i], looks[i])).sorted()
    expect features_in(tab, ".tree > li > div svg") == ancestor
  }
}
