import test_tabs { BrowserTab, css, open_tab }
import ../testing/driving { answer_truthfully }
import ../testing/reading { feature_asked_in, features_in, plate_features, plate_names }

with test_tabs

fn open_key() -> BrowserTab {
  tab = open_tab("/")
  tab.click("Identify")
  tab
}

fn not_ruled_out(tab: BrowserTab) -> List<Text> { tab.texts(css(".specimen:not(.ruled-out) h3")) }

test "truthful answers find each bird, and rule out all the others" {
  set_time_limit(2m)
  tab = open_key()
  names = plate_names(tab)
  for i, features in plate_features(tab) {
    answer_truthfully(tab, features)
    expect not_ruled_out(tab) == [names[i]]
    expect tab.texts(css(".verdict")) == ["It's no. {i + 1}, the {names[i].cut(' ').1 else ""}."]
    tab.click("Start again")
  }
}

test "each question says how many birds are left, and her answers are listed" {
  tab = open_key()
  for (left, answer) in [(12, "Yes"), (6, "No"), (3, "Yes"), (2, "No")] {
    expect tab.texts(css(".remaining")) == ["{left} birds left"]
    tab.click(answer)
  }

  expect tab.texts(css(".verdict")) == ["It's no. 10, the Sickle-billed Tippler."]
  expect tab.texts(css(".trail .letter")) == ["A", "B", "E", "F"]
  expect tab.texts(css(".step"))
    == ["scarlet throat? Yes", "wing patch? No", "sickle bill? Yes", "forked tail? No"]
}

test "an answer leaves just the birds that fit it, and can be changed" {
  tab = open_key()
  asked = feature_asked_in(tab, ".question")
  lacking = plate_features(tab).count(bird => not bird.has(asked))
  tab.click("No")
  second = feature_asked_in(tab, ".question")
  tab.click("Yes")
  expect tab.texts(css(".step")) == ["{asked}? No", "{second}? Yes"]

  tab.click(css(".trail li:nth-child(2) button"))
  expect feature_asked_in(tab, ".question") == second
  expect tab.texts(css(".remaining")) == ["{lacking} birds left"]
  expect not_ruled_out(tab).size == lacking
}

test "the answers outlast a lock and a look at the dials, but not new birds" {
  tab = open_key()
  tab.click("Yes")
  tab.click("Lock no. 1")
  tab.click("Habitat")
  expect not_ruled_out(tab).size == 12
  tab.click("Identify")
  expect tab.count(css(".step")) == 1

  for step in ["Habitat", "Regrow 11 cousins", "Identify"] { tab.click(step) }
  expect tab.count(css(".step")) == 0 and tab.is_visible("12 birds left")
}

test "the keyboard stays on Yes from one question to the next" {
  tab = open_key()
  tab.press_in("Yes", "enter")
  tab.press("enter")
  expect tab.count(css(".step")) == 2
}

test "a mystery bird is one of the twelve, and never the same twice running" {
  tab = open_key()
  looks = plate_features(tab)
  var last = List<Text>()
  for _ in 0..25 {
    tab.click("Spot a mystery bird")
    seen = features_in(tab, ".spyglass svg")
    expect looks.has(seen) and seen != last
    last = seen
  }
}

test "a wrong answer about a mystery bird is pointed out, and can be put right" {
  tab = open_key()
  tab.click("No")
  tab.click("Spot a mystery bird")
  seen = features_in(tab, ".spyglass svg")
  has_it = seen.has(feature_asked_in(tab, ".question"))
  phrase = tab.texts(css(".question"))[0].replace("Does it have ", "").replace("?", ".")
  tab.click(if has_it { "No" } else { "Yes" })
  answer_truthfully(tab, seen)
  verb = if has_it { "does" } else { "doesn't" }
  expect tab.texts(css(".verdict")) == ["Look again: it {verb} have {phrase}"]

  tab.click("Back to question A")
  answer_truthfully(tab, seen)
  number = 1 + (plate_features(tab).find(seen) else panic("it isn't on the plate"))
  expect tab.texts(css(".verdict"))[0].starts_with("Well spotted! It's no. {number}, ")
  tab.click("Start again")
  expect tab.count(css(".spyglass")) == 0
}
