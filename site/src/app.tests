import test_tabs { css, open_tab }
import ./reading { plate_features, plate_names }

with test_tabs

test "the plate has a dozen birds, and no two look the same" {
  tab = open_tab("/")
  expect plate_names(tab).size == 12
  expect Set.of(plate_features(tab)).size == 12
}

test "each bird's pointers mark what it has and its nearest lookalike lacks" {
  tab = open_tab("/")
  birds = plate_features(tab)
  for i, bird in birds {
    caption = tab.texts(css("#bird-{i + 1} .lookalike"))[0]
    number = caption.replace("Most like no. ", "").replace(".", "").to_int() else panic("{caption}")
    shared = birds.map(other => if other == bird { 0 } else { bird.count(it => other.has(it)) })
    expect shared[number - 1] == shared.max()

    pointers = tab.texts(css("#bird-{i + 1} .pointer text"))
    expect not pointers.is_empty()
    expect pointers.all(mark => bird.has(mark) and not birds[number - 1].has(mark))
  }
}
