import ../rules/look { Legs, Neck, Part }
import ./birdwatcher { part_at }
import ./easel { layers_of }
import ./portrait { portrait }

fn Label.covers(self, point: Point) -> Bool {
  (point.x - @center.x).abs() < @reach().x and (point.y - @center.y).abs() < @reach().y
}

test "a pointer goes from the nearest clearing to its part" {
  // The head of a small bird is at (31.3, -90.9), and its fine bill is just to the right of that.
  labels = labels_for(Look {}, [:bill(:fine), :plumage(:sandy)])
  expect labels.map(label => label.target.text()) == ["57.3 -91.9", "-8.7 -71.6"]
  expect labels.map(label => label.center.text()) == ["116.0 -138.9", "-68.7 -138.9"]
}

test "every arrow has room, and runs through no other label" (look: Look, parts: [Part; 3]) {
  expect_clear_arrows(look, parts)
}

test "pointers to the throat and the breast keep out of each other's way" {
  look = Look { legs: each(:stilts, :middling, :stubby), neck: each(:long, :short) }
  expect_clear_arrows(look, [:throat, :breast, Part.all[each(0..11)]])
}

test "a pointer to any feature has room, on a bird of any build" {
  for feature in Part.all.flat_map(part => part.forms()) {
    for legs in Legs.all {
      for neck in Neck.all {
        var look = Look { legs, neck }
        look.gain(feature)
        expect_clear_arrows(look, [feature.part()])
      }
    }
  }
}

fn expect_clear_arrows(look: Look, parts: [Part]) {
  labels = labels_for(look, look.features().filter(feature => parts.has(feature.part())))
  for label in labels {
    (from, to) = (label.edge(), label.target)
    expect not label.covers(to) and from.distance_to(to) > 16.0
    for step in 0..=20 {
      share = F64(step) / 20.0
      point = Point(from.x + (to.x - from.x) * share, from.y + (to.y - from.y) * share)
      expect labels.all(other => other == label or not other.covers(point))
    }
  }
}

// The left, top, right and bottom of each part of a short-necked, stubby-legged bird.
table region_of(part: Part) -> (Int, Int, Int, Int) {
  :plumage            => (-30, -78, 0, -62)
  :bill               => (50, -110, 115, -80)
  :legs or :leg_color => (-15, -15, 15, 0)
  :neck               => (0, -92, 15, -76)
  :tail               => (-150, -85, -60, -5)
  :crest              => (-35, -142, 50, -108)
  :throat             => (30, -84, 50, -58)
  :wing               => (-45, -62, 15, -30)
  :breast             => (20, -56, 48, -25)
  :face               => (12, -104, 48, -78)
}

test "each pointer touches the part that it names" {
  for feature in Part.all.flat_map(part => part.forms()) {
    var look = Look {}
    look.gain(feature)
    if look.legs != :stubby or look.neck != :short { continue }
    (left, top, right, bottom) = region_of(feature.part())
    target = target_of(feature, look)
    expect F64(left) < target.x < F64(right) and F64(top) < target.y < F64(bottom)
  }
}

test "each pointer ends on the paint of its part, on a bird of any build" {
  build = Look { legs: each(:stilts, :middling, :stubby), neck: each(:long, :short) }
  astray = Part.all.flat_map(part => part.forms()).filter(feature => {
    var look = copy build
    look.gain(feature)
    part = if feature is :leg_color(_) { Part.legs } else { feature.part() }
    part_at(layers_of(portrait(look)), target_of(feature, look)) != part
  })

  expect astray == []
}
