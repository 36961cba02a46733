// Checks a plate against the rules for lookalikes and pointers. It works on the words that were
// read from the plate, and calls none of the code that chose them.

// The features go from the most eye-catching part to the least.
pub data Entry { features: List<Text>, pointers: List<Text>, lookalike: Int, compared: List<Int> }

pub fn lookalike_in(caption: Str) -> Int {
  rest = caption.cut_text("Most like no. ").1 else panic("{caption}")
  rest.cut('.').0.to_int() else panic("{caption}")
}

pub fn compared_in(caption: Str) -> List<Int> {
  rest = caption.cut_text("Compare").1 else return []
  numbers =
    rest.replace(",", "").replace(".", "").split(' ').list().filter_map(word => word.to_int())
  expect not numbers.is_empty()
  numbers
}

fn Entry.has_all(self, marks: [Text]) -> Bool { marks.all(mark => @features.has(mark)) }
fn Entry.shared_with(self, other: Entry) -> Int { @features.count(it => other.features.has(it)) }

// All the birds that tie for fewest differences from this one.
pub fn Entry.closest_on(self, plate: [Entry]) -> List<Entry> {
  others = plate.filter(other => other.features != @features)
  expect others.size == 11
  most = others.map(other => @shared_with(other)).max()
  others.filter(other => @shared_with(other) == most)
}

pub fn expect_true_pointers(plate: [Entry]) {
  expect plate.size == 12
  for bird in plate {
    closest = bird.closest_on(plate)

    // Each feature in turn settles a tie, if only some of the birds have it.
    var nearest = copy closest
    for feature in bird.features {
      matching = nearest.filter(other => other.features.has(feature))
      if not matching.is_empty() { nearest = matching }
    }

    lookalike = plate[bird.lookalike - 1]
    expect nearest.has(lookalike)

    allowed = bird.features.filter(feature => not lookalike.features.has(feature))
    expect 1 <= bird.pointers.size <= 3 and Set.of(bird.pointers).size == bird.pointers.size
    expect bird.pointers.all(mark => allowed.has(mark))

    sharing = closest.filter(other => bird.pointers.any(mark => other.features.has(mark)))
    expect bird.compared.map(number => plate[number - 1]) == sharing

    telling = allowed.filter(mark => not closest.any(other => other.features.has(mark)))
    expect telling.is_empty() or bird.pointers.all(mark => telling.has(mark))

    mistakable = closest.count(other => other.has_all(bird.pointers))
    trios = allowed.flat_map(a => allowed.flat_map(b => allowed.map(c => [a, b, c])))
    expect trios.all(marks => closest.count(other => other.has_all(marks)) >= mistakable)
  }
}
