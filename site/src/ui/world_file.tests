import test_tabs { BrowserTab, css, open_tab, role }
import ../rules/bird { Name }
import ../rules/presets { Preset }
import ../testing/driving { choose_file, download, open_crowded_world }
import ../testing/reading { all_birds, place_list, plate_names }
import ../testing/specimens { six_places_of }

with test_tabs

test "a saved world opens exactly in another browser, as one step, and outlasts a reload" {
  set_time_limit(3m)
  (home, away) = (open_crowded_world(), open_tab("/", browser: "away"))
  (file, marsh) = (download(home, "Save world"), plate_names(away))
  choose_file(away, file)
  away.click("Undo")
  expect place_list(away).size == 1 and plate_names(away) == marsh and away.is_disabled("Undo")

  away.click("Redo")
  away.reload()
  expect place_list(away) == place_list(home) and all_birds(away) == all_birds(home)
  expect download(away, "Save world") == file
}

test "any other file is refused with a message, and changes nothing" {
  set_time_limit(3m)
  tab = open_tab("/")
  six = six_places_of(Preset.marsh.habitat(), 1)
  (file, first) = (json.encode(six), json.encode(six.places[0]))
  [bird, neighbor, ..] = six.places[0].flock.birds else panic("there are twelve")
  stranger = six.places[1].flock.birds[0]
  (name, look) = (json.encode(bird.name), json.encode(bird.look))
  ancestor = json.encode(six.places[0].run.ancestor)
  (epithet, species) = (bird.name.epithet, bird.name.species)
  given = ["", "Plum  Thief", "W".repeat(31), stranger.name.english()].map(
    it => file.replace(name, "{name},\"given_name\":{json.quote(it)}")
  )

  texts: List<Text> = [
    "",
    download(tab, "Save picture"),
    file[..file.size / 2],
    first,
    `{"places":[]}`,
    file.replace(first, "{first},{first}"),
    file.replace("{json.encode(bird)},", ""),
    file.replace(first, first.replace(ancestor, look)),
    file.replace(name, json.encode(stranger.name)),
    file.replace(name, json.encode(Name { ..stranger.name, epithet })),
    file.replace(name, json.encode(Name { ..stranger.name, species })),
    file.replace(name, json.encode(neighbor.name)),
    file.replace(look, json.encode(stranger.look)),
    file.replace(look, json.encode(neighbor.look)).replace(name, json.encode(neighbor.name)),
  ]

  before = tab.texts(css("main"))
  for contents in (texts + given).map(text => concat([text])) + [concat([[u8(0xff)]])] {
    choose_file(tab, contents)
    expect tab.has_text(role(:alert), refusal)
    expect tab.texts(css("main")) == before and tab.is_disabled("Undo")
    tab.click("Dismiss")
  }

  choose_file(tab, "")
  choose_file(tab, file)
  expect place_list(tab).size == 6 and not tab.is_visible(refusal)
}
