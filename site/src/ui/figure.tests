import test_tabs { BrowserTab, css, open_tab }
import ../reading { plate_features }

with test_tabs

// A paint that the drawing has just when the bird has the feature.
const telltales: List<(Text, Text)> = [
  ("sandy back", "fill='#d3b27a'"), ("russet back", "fill='#b9602f'"),
  ("green back", "fill='#6c9a4c'"), ("blue back", "fill='#5193bf'"),
  ("violet back", "fill='#946bb0'"), ("pink back", "fill='#ee9ba4'"),
  ("red legs", "stroke='#d6352b'"), ("yellow legs", "stroke='#f4bb24'"),
  ("huge bill", "fill='#f08a33'"), ("spoon bill", "fill='#8c8f8a'"),
  ("breast streaks", "stroke='#5c3d26'"),
]

fn expect_painted(tab: BrowserTab, picture: Str, features: [Text]) {
  for (feature, paint) in telltales {
    expect (tab.count(css("{picture} path[{paint}]")) > 0) == features.has(feature)
  }
}

test "the plate and the scene are painted as the birds are described" {
  set_time_limit(2m)
  tab = open_tab("/")
  tab.click("Regrow all twelve")
  birds = plate_features(tab)
  for i, features in birds { expect_painted(tab, "#bird-{i + 1}", features) }
  expect_painted(tab, ".scene", birds.flat_map(features => features))

  eyes = tab.count(css(".scene path[fill='#c9a45c']"))
  expect eyes == 12
}

test "in a real browser, the labels stay inside their figure and off each other" {
  set_time_limit(2m)
  tab = open_tab("/")
  for number in 1..=12 {
    frame = tab.bounding_box(css("#bird-{number}"))
    boxes = tab.bounding_boxes(css("#bird-{number} .pointer text"))
    for i, a in boxes {
      expect frame.x <= a.x and a.x + a.width <= frame.x + frame.width and frame.y <= a.y
      for b in boxes[..i] {
        expect a.x > b.x + b.width
          or b.x > a.x + a.width
          or a.y > b.y + b.height
          or b.y > a.y + a.height
      }
    }
  }
}
