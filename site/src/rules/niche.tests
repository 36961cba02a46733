import ./habitat { foods }
import ./wording { labels }

fn open_niches(habitat: Habitat) -> List<Niche> {
  Niche.all.filter(niche => niche.living(habitat) > 0)
}

expect open_niches(Habitat {}) == [:scavenger]
expect open_niches(Habitat { nectar: 1 }) == [:sipper]
expect open_niches(Habitat { water: 4, fish: 2 }) == [:spearer, :sifter, :diver]

test "fish feed nobody where there's no water" {
  expect open_niches(Habitat { fish: 4 }) == [:scavenger]
}

test "every habitat offers some living" (habitat: Habitat) {
  expect not open_niches(habitat).is_empty()
}

test "any food alone feeds somebody, whatever the water and the grass" {
  var habitat = Habitat { water: each(1..=4), grass: each(0..=4) }
  habitat.level(foods[each(0..6)]) = 1
  expect open_niches(habitat).any(niche => niche != :scavenger)
}

test "deep water lengthens a wader, and tall grass a walker" {
  (flooded, overgrown) = (Habitat { water: 4 }, Habitat { water: 1, grass: 4 })
  expect Niche.prober.adaptations(flooded) == [:bill(:probe), :legs(:stilts), :neck(:long)]
  expect Niche.prober.adaptations(overgrown) == [:bill(:probe), :legs(:middling), :neck(:short)]
  expect Niche.forager.adaptations(flooded) == [:bill(:cone), :legs(:stubby), :neck(:short)]
  expect Niche.forager.adaptations(overgrown) == [:bill(:cone), :legs(:stilts), :neck(:long)]
}

// The proofs take it from `adaptations` what suits a niche, so that's written out here by hand.
test "each way of feeding calls for its own body" {
  bodies = Niche.all.map(niche => {
    "{niche.habit}: {labels(niche.adaptations(Habitat { water: 2, grass: 2 }))}"
  })

  expect bodies == [
    "Spears fish in the shallows: dagger bill, medium legs, long neck",
    "Sifts the water for fry: spoon bill, medium legs, short neck",
    "Sweeps pools for larvae: upturned bill, medium legs, short neck",
    "Probes the mud for worms: needle bill, medium legs, short neck",
    "Dives for fish: dagger bill, stubby legs, long neck",
    "Dabbles for floating seeds: duck's bill, stubby legs, short neck",
    "Runs down locusts: hooked bill, medium legs, short neck, black mask",
    "Digs worms out of the soil: sickle bill, medium legs, short neck",
    "Cracks fallen seeds: conical bill, medium legs, short neck",
    "Swallows fruit whole: huge bill, stubby legs, short neck",
    "Peels fruit for the pips: hooked bill, stubby legs, short neck",
    "Sips nectar from flowers: sickle bill, stubby legs, short neck",
    "Catches flies on the wing: tiny bill, stubby legs, short neck, forked tail",
    "Picks insects off the stems: tiny bill, stubby legs, short neck, cocked tail, wing patch",
    "Lives on what the wind brings: hooked bill, medium legs, short neck",
  ]
}
