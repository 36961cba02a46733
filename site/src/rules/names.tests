import ./look { Look }
import ./specimens { birds_like }

// This bird differs from its lookalike only by a white cheek and a plain throat.
fn epithets_when(taken: [Text]) -> Text {
  lookalike = Look { wing: :barred, throat: :scarlet, face: :mask }
  bird = birds_like([Look { wing: :barred, face: :cheek }])[0]
  holders = taken.map(epithet => Bird { ..bird, name: Name { ..bird.name, epithet } })
  var rng = random.new(1)
  name = name_for(bird, bird.look.differences(lookalike), holders, edit rng)
  "{name.epithet} {name.species}"
}

expect epithets_when([]) == "White-cheeked leucotis"
expect epithets_when(["White-cheeked"]) == "Plain-throated simplex"
expect epithets_when(["White-cheeked", "Plain-throated"]) == "Common vulgaris"
