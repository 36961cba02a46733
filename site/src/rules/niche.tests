import ./habitat { foods }

fn open_niches(habitat: Habitat) -> List<Niche> {
  Niche.all.filter(niche => niche.living(habitat) > 0)
}

expect open_niches(Habitat {}) == [:scavenger]
expect open_niches(Habitat { nectar: 1 }) == [:sipper]
expect open_niches(Habitat { water: 4, fish: 2 }) == [:spearer, :sifter, :diver]

test "fish feed nobody where there's no water" {
  expect open_niches(Habitat { fish: 4 }) == [:scavenger]
}

test "every habitat offers some living" (habitat: Habitat) {
  expect not open_niches(habitat).is_empty()
}

test "any food alone feeds somebody, whatever the water and the grass" {
  var habitat = Habitat { water: each(1..=4), grass: each(0..=4) }
  habitat.level(foods[each(0..6)]) = 1
  expect open_niches(habitat).any(niche => niche != :scavenger)
}

test "deep water lengthens a wader, and tall grass a walker" {
  (flooded, overgrown) = (Habitat { water: 4 }, Habitat { water: 1, grass: 4 })
  expect Niche.prober.adaptations(flooded) == [:bill(:probe), :legs(:stilts), :neck(:long)]
  expect Niche.prober.adaptations(overgrown) == [:bill(:probe), :legs(:middling), :neck(:short)]
  expect Niche.forager.adaptations(flooded) == [:bill(:cone), :legs(:stubby), :neck(:short)]
  expect Niche.forager.adaptations(overgrown) == [:bill(:cone), :legs(:stilts), :neck(:long)]
}
