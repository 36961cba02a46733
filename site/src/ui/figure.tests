import test_tabs { BrowserTab, css, open_tab }
import ../testing/reading { feature_asked_in, features_in, plate_features }

with test_tabs

// A paint that the drawing has just when the bird has the feature.
const telltales: List<(Text, Text)> = [
  ("sandy back", "fill='#d3b27a'"), ("russet back", "fill='#b9602f'"),
  ("green back", "fill='#6c9a4c'"), ("blue back", "fill='#5193bf'"),
  ("violet back", "fill='#946bb0'"), ("pink back", "fill='#ee9ba4'"),
  ("red legs", "stroke='#d6352b'"), ("yellow legs", "stroke='#f4bb24'"),
  ("huge bill", "fill='#f08a33'"), ("spoon bill", "fill='#8c8f8a'"),
  ("breast streaks", "stroke='#5c3d26'"),
]

fn expect_painted(tab: BrowserTab, picture: Str, features: [Text]) {
  for (feature, paint) in telltales {
    expect (tab.count(css("{picture} path[{paint}]")) > 0) == features.has(feature)
  }
}

test "the plate and the scene are painted as the birds are described" {
  set_time_limit(2m)
  tab = open_tab("/")
  tab.click("Regrow all twelve")
  birds = plate_features(tab)
  for i, features in birds { expect_painted(tab, "#bird-{i + 1}", features) }
  expect_painted(tab, ".scene", birds.flat_map(features => features))

  eyes = tab.count(css(".scene path[fill='#c9a45c']"))
  expect eyes == 12
}

test "in a real browser, the labels stay inside their figure and off each other" {
  set_time_limit(2m)
  tab = open_tab("/")
  for number in 1..=12 {
    frame = tab.bounding_box(css("#bird-{number}"))
    boxes = tab.bounding_boxes(css("#bird-{number} .pointer text"))
    for i, a in boxes {
      expect frame.x <= a.x and a.x + a.width <= frame.x + frame.width and frame.y <= a.y
      for b in boxes[..i] {
        expect a.x > b.x + b.width
          or b.x > a.x + a.width
          or a.y > b.y + b.height
          or b.y > a.y + a.height
      }
    }
  }
}

test "an arrow's tip is drawn on its feature" {
  tab = open_tab("/")
  expect tab.texts(css("#bird-3 .pointer text"))[0] == "spoon bill"

  // This wader's head is at (44.1, -216.2), and the middle of its bill is some 41 to the right.
  tip = css("#bird-3 .pointer:nth-of-type(2) path:last-child")
  expect (tab.attribute(tip, "transform") else "").starts_with("translate(84.9 -213.7)")
}

test "the mystery bird is painted as it's described, and a sample shows what's asked" {
  tab = open_tab("/")
  for step in ["Identify", "Spot a mystery bird"] { tab.click(step) }
  expect_painted(tab, ".spyglass", features_in(tab, ".spyglass svg"))
  expect feature_asked_in(tab, ".question") == "scarlet throat"
  expect tab.count(css(".sample path[fill='#d6352b']")) == 1
}
