import test_tabs { BrowserTab, css, open_tab }
import ../testing/reading { feature_asked_in, plate_features, plate_names }

with test_tabs

// Takes these birds of the plate through the key, from one lead to the end.
fn check_from(tab: BrowserTab, lead: Str, birds: [(Text, List<Text>)]) {
  couplet = lead.strip_prefix("go to ") else {
    expect birds.map(bird => bird.0) == [lead]
    return
  }

  feature = feature_asked_in(tab, "#couplet-{couplet} .asks")
  (yes, no) =
    (birds.filter(bird => bird.1.has(feature)), birds.filter(bird => not bird.1.has(feature)))
  for other in birds.flat_map(bird => bird.1) {
    having = birds.count(bird => bird.1.has(other))
    expect min(having, birds.size - having) <= min(yes.size, no.size)
  }

  expect tab.texts(css("#couplet-{couplet} .word")) == ["Yes", "No"]
  leads = tab.texts(css("#couplet-{couplet} .lead"))
  check_from(tab, leads[0], yes)
  check_from(tab, leads[1], no)
}

test "the printed key splits the plate evenly, and names each bird rightly" {
  tab = open_tab("/")
  for step in ["Lock no. 2", "Prairie", "Regrow 11 cousins", "Lagoon", "Orchard"] {
    tab.click(step)
    (names, looks) = (plate_names(tab), plate_features(tab))
    check_from(tab, "go to A", List.filled_by(12, i => (names[i], looks[i])))
    expect tab.texts(css(".couplet .letter")).join("") == "ABCDEFGHIJK"
    for next in "BCDEFGHIJK".chars {
      expect tab.texts(css(".lead[href='#couplet-{next}']")) == ["go to {next}"]
    }
  }
}
