import ../rules/look { Feature, Legs, Neck, Part }
import ../rules/wording
import ./birdwatcher { sightings }
import ./easel { layers_of }

test "every feature that the key can ask about shows in the drawing" (
  look: Look,
  feature: Feature,
) {
  var changed = copy look
  changed.gain(feature)
  expect (portrait(changed) == portrait(look)) == look.has(feature)
}

fn expect_drawn_as_worded(look: Look) {
  seen = sightings(layers_of(portrait(look)))
  expect seen.map(it => it.label).join(", ") == wording.description(look)
  expect seen.map(it => "Does it have {it.phrase}?") == look.features().map(wording.question)
}

// No part has more than ten forms, so ten birds show them all.
test "each feature is drawn as its pointer and its question say, on a bird of any build" {
  var look = Look {}, nth = each(0..10)
  for part in Part.all {
    expect part.forms().size <= 10
    look.gain(part.forms()[nth % part.forms().size])
  }

  expect_drawn_as_worded(Look {
    ..look,
    legs: each(:stilts, :middling, :stubby),
    neck: each(:long, :short),
  })
}

test "no feature hides another, or makes it look like a third" (look: Look) {
  set_time_limit(2m)
  expect_drawn_as_worded(look)
}
