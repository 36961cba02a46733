import json
import test_tabs { BrowserTab, css, open_tab }
import ../rules/habitat { Habitat }
import ../rules/world { World }
import ../testing/driving {
  on_phone_desk_and_paper, open_crowded_world, open_saved, open_with, rename, send_bird,
}
import ../testing/old_saves { old_lagoon }
import ../testing/proofreading { expect_true_pointers }
import ../testing/reading {
  birds_on, features_in, go_to_plate, place_list, plate_entries, plate_features, plate_names,
  shown_plate,
}
import ../testing/specimens { six_places_of }

with test_tabs

test "a species opens beside its lookalike, with the plate's pointers and every difference" {
  tab = open_tab("/")
  (names, looks) = (plate_names(tab), plate_features(tab))
  pointers = tab.texts(css("#bird-1 .pointer text"))
  caption = tab.texts(css("#bird-1 .lookalike"))
  tab.click(css("#bird-1 h3 button"))
  expect tab.texts(css("#species-name")) == [names[0]]
  expect features_in(tab, ".subject .figure") == looks[0]
  expect tab.texts(css("dialog .pointer text")) == pointers

  rival = looks.find(features_in(tab, ".rival .figure")) else panic("it isn't on the plate")
  expect caption == ["Most like no. {rival + 1}."]
  var contrasts = List<Text>()
  for i, own in looks[0] {
    if own != looks[rival][i] { contrasts.push("{own}, not {looks[rival][i]}") }
  }

  expect tab.texts(css(".rival li")) == contrasts
  tab.click(css(".rival button"))
  expect tab.texts(css("#species-name")) == [names[rival]]
  tab.press("escape")
  expect tab.count(css("dialog")) == 0
}

test "the differences aren't said to settle the species, since a third bird may have them all" {
  tab = open_saved(old_lagoon)
  third = plate_features(tab)[5]
  tab.click(css("#bird-8 h3 button"))
  expect tab.texts(css(".rival li")).map(it => third.has("{it.cut(',').0}")) == [true, true]
  expect tab.texts(css(".rival p"))[1] == "To tell no. 8 from no. 5, look for:"
}

test "a caught bird's pointers have their warning here too" {
  tab = open_saved(old_lagoon)
  tab.click(css("#bird-8 h3 button"))
  expect tab.texts(css("dialog .compare")) == ["Compare no. 6."]
  tab.click(css(".rival button"))
  expect tab.count(css("dialog .compare")) == 0
}

test "a wader that's sent to an orchard is a locked vagrant there, until one Undo" {
  tab = open_with(["Orchard"])
  (marsh, orchard) = (birds_on(tab, 1), birds_on(tab, 2))
  send_bird(tab, from: 1, number: 1, to: 2)
  expect shown_plate(tab) == 2 and tab.count(css("dialog")) == 0
  expect tab.is_focused(css(".locked .name")) and tab.count(css(".locked .vagrant")) == 1
  expect tab.texts(css(".lead")).has(tab.texts(css(".locked h3"))[0])
  expect_true_pointers(plate_entries(tab))
  [visitor] = birds_on(tab, 2).filter(a => not orchard.any(b => a.features == b.features))
    else panic("there isn't just one newcomer")
  expect visitor.english == "White-cheeked Stabbern" and visitor.latin == "Hastaria leucotis"
  expect visitor.features == marsh[0].features and tab.is_disabled("New ancestor")

  go_to_plate(tab, 1)
  expect tab.texts(css(".locked h3")) == ["1 White-cheeked Stabbern"]
  expect obstacle_to_plate_2(tab, 1) == "It already lives there."
  tab.click("Undo")
  expect shown_plate(tab) == 2 and tab.is_enabled("New ancestor")
  expect birds_on(tab, 1) == marsh and birds_on(tab, 2) == orchard
}

fn obstacle_to_plate_2(tab: BrowserTab, number: Int) -> Text {
  tab.click(css("#name-{number}"))
  expect tab.is_disabled("Send to plate 2")
  reasons = tab.texts(css("#destination-2 .obstacle"))
  tab.press("escape")
  reasons[0]
}

test "the page says when a locked namesake or twelve locks keep a bird out" {
  tab = open_with(["Orchard"])
  [there, here] = [2, 1].map(plate => birds_on(tab, plate).map(it => "{it.english.cut(' ').0}"))
    else panic("there are two plates")
  i = here.find_where(it => there.has(it)) else panic("the plates share no epithet")
  for (is_all, reason) in [
    (false, "A locked bird there is also called {here[i]}."),
    (true, "All twelve there are locked."),
  ] {
    go_to_plate(tab, 2)
    for j, epithet in there {
      if (epithet == here[i]) != is_all { tab.click("Lock no. {j + 1}") }
    }

    go_to_plate(tab, 1)
    expect obstacle_to_plate_2(tab, i + 1) == reason
  }
}

test "if her name for either bird hides the epithet that's in the way, the page says so" {
  set_time_limit(2m)
  tab = open_with(["Orchard"])
  [there, here] = [2, 1].map(plate => birds_on(tab, plate).map(it => "{it.english.cut(' ').0}"))
    else panic("there are two plates")
  i = here.find_where(it => there.has(it)) else panic("the plates share no epithet")
  j = there.find(here[i]) else panic("it was there")
  is_visitor_named = each(true, false)
  go_to_plate(tab, 2)
  if is_visitor_named { tab.click("Lock no. {j + 1}") } else { rename(tab, j + 1, "Reed Ghost") }
  go_to_plate(tab, 1)
  if is_visitor_named { rename(tab, i + 1, "Reed Ghost") }
  expect obstacle_to_plate_2(tab, i + 1)
    == "Its made-up name begins with {here[i]}, and so does a locked bird's there."
}

fn leaves_a_bird_caught(take world: World, number: Int) -> Bool {
  world.send(0, number, 1)
  birds = world.places[1].flock.birds
  birds.any(bird => account.comparison(bird, birds) is not none)
}

test "a bird that's left caught says which to compare, until its cousins regrow" {
  world = six_places_of(Habitat { seeds: 3 }, 1)
  sent = world.places[0].flock.birds.first_where(bird => leaves_a_bird_caught(world, bird.number))
    else panic("nobody would be caught")
  tab = open_saved(json.encode(world))
  send_bird(tab, from: 1, number: sent.number, to: 2)
  expect tab.count(css(".compare")) > 0
  expect_true_pointers(plate_entries(tab))
  tab.click("Regrow 11 cousins")
  expect tab.count(css(".compare")) == 0
}

test "on a phone, the bird that she sent is in view" {
  set_time_limit(2m)
  tab = open_with(["Orchard"])
  tab.resize(390, 800)
  send_bird(tab, from: 1, number: each(1, 12), to: 2)
  name = tab.bounding_box(css(".locked .name"))
  expect 0.0 < name.y < tab.bounding_box(css(".tray")).y and tab.is_focused(css(".locked .name"))
}

fn also_on(tab: BrowserTab, plate: Int) -> Text {
  go_to_plate(tab, plate)
  tab.texts(css(".also")).join("|")
}

test "each lock works by itself, and a caption says just where else the bird is now" {
  tab = open_with(["Orchard"])
  send_bird(tab, from: 1, number: 1, to: 2)
  for step in ["Undo", "Redo"] { tab.click(step) }
  expect also_on(tab, 2) == "Also on plate 1." and also_on(tab, 1) == "Also on plate 2."
  for step in ["Lock no. 1", "Regrow all twelve"] { tab.click(step) }
  expect not tab.has_text(css(".plate"), "White-cheeked Stabbern")
  expect also_on(tab, 1) == "" and also_on(tab, 2) == ""
  expect tab.has_text(css(".locked"), "White-cheeked Stabbern")
}

test "headings and captions follow the numbers as places are removed and brought back" {
  tab = open_with(["Lagoon", "Orchard"])
  places = place_list(tab)
  send_bird(tab, from: 1, number: 1, to: 3)
  go_to_plate(tab, 2)
  tab.click("Remove this place")
  expect tab.texts(css(".plate-number, .also")) == ["Plate 2", "Also on plate 1."]
  expect also_on(tab, 1) == "Also on plate 2."
  tab.click("Remove this place")
  expect tab.count(css(".plate-number, .also")) == 0
  expect tab.has_text(css(".locked"), "White-cheeked Stabbern")

  for _ in 0..2 { tab.click("Undo") }
  expect place_list(tab) == places and tab.texts(css(".plate-number")) == ["Plate 2"]
}

test "the plate's number and the longest caption are clear, on a phone, a desk and paper" {
  set_time_limit(3m)
  tab = open_crowded_world()
  tab.click("Save picture")
  for words in ["Plate 4", "Also on plates 1, 2, 3, 5 and 6."] {
    expect tab.downloads()[0].body.contains(">{words}<")
    on_phone_desk_and_paper(tab, () => {
      expect tab.is_visible(words)
      note = tab.bounding_box(css(".plate-number, .also", text: words))
      others = css(".place-list, .intro, .figure, .caption > :not(.also)")
      expect not tab.bounding_boxes(others).any(other => other.overlaps(note))
    })
  }
}

test "on a phone she can reach all six places, and nothing scrolls sideways" {
  set_time_limit(3m)
  tab = open_crowded_world()
  tab.resize(390, 800)
  for plate in 1..=6 {
    go_to_plate(tab, plate)
    expect tab.is_visible("Plate {plate}") and not tab.overflows_horizontally(css("html"))
  }

  expect not tab.overflows_horizontally(css(".place-list"))
  tab.click(css(".locked .name"))
  expect not tab.overflows_horizontally(css("dialog"))
}

fn field_notes(tab: BrowserTab, number: Int) -> List<Text> {
  tab.click(css("#name-{number}"))
  notes = tab.texts(css(".subject p"))
  tab.click("Close")
  notes
}

test "a bird has its habits and its voice, which a lock keeps" {
  tab = open_tab("/")
  notes = field_notes(tab, 4)
  expect notes == [
    "Habits. Sweeps pools for larvae, swinging its bill from side to side like a scythe. "
      + "Its long legs take it well out from the shore.",
    "Voice. A nasal “wik-wik-kaa”, mostly at dusk.",
  ]
  expect field_notes(tab, 11)[1] == "Voice. A thin “zeet-zeet-zeet-lee”, mostly at noon."

  for step in ["Lock no. 4", "Orchard", "Regrow 11 cousins"] { tab.click(step) }
  expect field_notes(tab, 4) == notes
}
