import ../rules/habitat { foods }

fn count_of(dial: Dial, habitat: Habitat) -> Int {
  scene(habitat, []).count(shape => shape.path == sprite(dial)[0].path)
}

test "each notch of a food puts three more of it in the picture" {
  habitat = Habitat { water: 1, seeds: 1, fruit: 2, nectar: 0, insects: 4, worms: 3, fish: 2 }
  expect foods.map(dial => count_of(dial, habitat)) == [3, 6, 0, 12, 9, 6]
}

test "dry land has no water or fish in its picture" {
  expect count_of(:fish, Habitat { fish: 4 }) == 0
  expect not scene(Habitat {}, []).any(shape => shape.fill == water_color(1))
  expect scene(Habitat { water: 1 }, []).any(shape => shape.fill == water_color(1))
}
