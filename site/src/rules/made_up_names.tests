import ../testing/specimens { birds_like }
import ./given_name { GivenName }
import ./look { Look }

// This forager differs from its lookalike only by a white cheek and a plain throat.
fn name_among(neighbors: [Bird], elsewhere: [Bird]) -> Name {
  lookalike = Look { wing: :barred, throat: :scarlet, face: :mask }
  bird = birds_like([Look { wing: :barred, face: :cheek }])[0]
  var rng = random.new(1)
  name_for(bird, bird.look.differences(lookalike), neighbors, elsewhere, edit rng)
}

fn called(epithet: Str, niche: Niche = :forager) -> Bird {
  bird = birds_like([Look {}])[0]
  Bird { ..bird, niche, name: Name { ..bird.name, epithet } }
}

fn epithets_when(taken: [Text]) -> Text {
  name = name_among(taken.map(epithet => called(epithet)), [])
  "{name.epithet} {name.species}"
}

expect epithets_when([]) == "White-cheeked leucotis"
expect epithets_when(["White-cheeked"]) == "Plain-throated simplex"
expect epithets_when(["White-cheeked", "Plain-throated"]) == "Common vulgaris"

test "any bird on the plate blocks its epithet, but elsewhere only one of the genus does" {
  expect name_among([called("White-cheeked", niche: :diver)], []).epithet == "Plain-throated"
  expect name_among([], [called("White-cheeked")]).epithet == "Plain-throated"
  expect name_among([], [called("White-cheeked", niche: :diver)]).epithet == "White-cheeked"
}

test "a name that a file gave to a bird of another genus isn't used again" {
  wanted = name_among([], [])
  name = each(Name { ..wanted, genus: "Avis" }, Name { ..wanted, noun: "Bird" })
  expect name_among([], [Bird { ..called("", niche: :diver), name }]).epithet == "Plain-throated"
}

test "nor is a name that she gave to any bird, here or elsewhere" {
  named = Bird {
    ..called("", niche: :diver),
    given_name: GivenName.of(name_among([], []).english()),
  }

  expect name_among([named], []).epithet == "Plain-throated"
  expect name_among([], [named]).epithet == "Plain-throated"
}

test "a whole world of birds that want the same name each get one, with no numbers" {
  var birds = List<Bird>()
  for _ in 0..72 {
    birds.push(Bird { ..called(""), name: name_among([], birds) })
  }

  expect Set.of(birds.map(it => it.name.english())).size == 72
  expect Set.of(birds.map(it => it.name.latin())).size == 72
  expect birds[14].name.epithet == "Ainsley's" and birds[14].name.latin() == "Granifraga ainsleyi"
  expect not spare_epithets.any(it => "{it.0}{it.1}".bytes.any(byte => byte.is_digit()))
}
