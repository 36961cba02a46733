// art/portrait.tests shows that a list of shapes looks as it's worded. These show that the page
// draws that very list, for the bird that each picture is described as.
import test_tabs { BrowserTab, css, open_tab }
import ../art/labels { labels_for }
import ../rules/look { Feature, Part }
import ../testing/reading { feature_asked_in, features_in, plate_features }

with test_tabs

fn feature_called(label: Str) -> Feature {
  Part.all.flat_map(part => part.forms()).first_where(it => wording.words(it).label == label)
    else panic("nothing is called {label}")
}

fn look_with(features: [Text]) -> Look {
  var look = Look {}
  for label in features { look.gain(feature_called(label)) }
  look
}

fn path_like(shape: Shape) -> Text {
  "path[d='{shape.path}'][fill='{shape.fill}'][stroke='{shape.stroke}']"
    + "[stroke-width='{shape.width}'][opacity='{shape.opacity}']"
}

// Whether the group ends with just these shapes, in this order.
fn ends_with(tab: BrowserTab, group: Str, shapes: [Shape]) -> Bool {
  paths = shapes.map(shape => {
    placing = if shape.transform.is_empty() { "" } else { "[transform='{shape.transform}']" }
    path_like(shape) + placing
  })

  tab.count(css("{group} > {paths.join(" + ")}:last-child")) == 1
}

fn expect_drawn_as_described(tab: BrowserTab, picture: Str) {
  look = look_with(features_in(tab, picture))
  expect ends_with(tab, "{picture} > g", portrait(look))

  marks = tab.texts(css("{picture} .pointer text")).map(label => feature_called(label))
  for i, label in labels_for(look, marks) {
    pointer = "{picture} > .pointer:nth-of-type({i + 2})"
    expect ends_with(tab, "{pointer} > g", label.arrow())
    point = ["x", "y"].map(name => tab.attribute(css("{pointer} text"), name)?.to_float())
    expect point.map(it => it?.round()) == [label.center.x.round(), label.center.y.round()]
  }
}

test "each bird on the plate is redrawn, with its arrows, when the plate changes" {
  set_time_limit(2m)
  tab = open_tab("/")
  for step in ["Lock no. 2", "Lagoon", "Regrow 11 cousins", "Undo"] {
    tab.click(step)
    for number in 1..=12 { expect_drawn_as_described(tab, "#bird-{number} .figure") }
  }
}

test "the scene has each bird that's on the plate" {
  tab = open_tab("/")
  tab.click("Regrow all twelve")
  for features in plate_features(tab) {
    paths = portrait(look_with(features)).map(path_like)
    expect tab.count(css(".scene {paths.join(" + ")}")) == 1
  }
}

test "a species and its lookalike are drawn as described, from one species to the next" {
  tab = open_tab("/")
  for link in ["#bird-4 h3 button", ".rival button"] {
    tab.click(css(link))
    expect_drawn_as_described(tab, ".subject .figure")
    expect_drawn_as_described(tab, ".rival .figure")
  }
}

test "a mystery bird is drawn as described, and each question's sample has what it asks about" {
  tab = open_tab("/")
  tab.click("Identify")
  for answer in ["Yes", "No"] {
    tab.click("Spot a mystery bird")
    expect_drawn_as_described(tab, ".spyglass svg")
    while tab.count(css(".question")) > 0 {
      expect ends_with(tab, ".sample svg > g", portrait(look_with([
        feature_asked_in(tab, ".question"),
      ])))
      tab.click(answer)
    }
  }
}
