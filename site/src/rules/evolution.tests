test "an ancestor has two ornaments, and no way of feeding yet" (seed: u32) {
  heirlooms = Look { ..ancestor_from(seed), plumage: :sandy }.differences(Look {})
  expect heirlooms.size == 2 and heirlooms.all(feature => ornaments.has(feature.part()))
}

test "chance never undoes an adaptation" (run: Evolution, parent: Look, niche: Niche) {
  look = run.species(parent, niche, 0, [], [])
  expect niche.adaptations(run.habitat).all(feature => look.has(feature))
}

test "a dozen species fit in the narrowest niche" (run: Evolution) {
  parent = run.genus_forebear(run.guild_forebear(:percher), :gleaner)
  var looks = List<Look>()
  for elders in 0..12 {
    look = run.species(parent, :gleaner, elders, looks, [])
    expect looks.all(other => look.differences(other).size >= 2)
    looks.push(look)
  }
}

test "that niche has room that catches nobody, among any eleven birds" (
  run: Evolution,
  neighbors: [Look; 11],
) {
  parent = run.genus_forebear(run.guild_forebear(:percher), :gleaner)
  expect not would_catch(run.species(parent, :gleaner, 0, neighbors, []), neighbors)
}

test "it has room for a whole world, with nobody caught on any plate" (run: Evolution) {
  set_time_limit(2m)
  parent = run.genus_forebear(run.guild_forebear(:percher), :gleaner)
  var elsewhere = List<Look>()
  for _ in 0..6 {
    var plate = List<Look>()
    for elders in 0..12 {
      look = run.species(parent, :gleaner, elders, plate, elsewhere)
      expect not would_catch(look, plate)
      plate.push(look)
    }

    elsewhere.append(plate)
  }
}

test "dry country breeds more sandy birds than wet country does" {
  counts = [0, 4].map(water => {
    runs = List.filled_by(300, seed => Evolution {
      ancestor: Look { plumage: :pink },
      habitat: Habitat { water },
      seed: u32(seed),
    })

    runs.count(run => run.guild_forebear(:walker).plumage == :sandy)
  })

  expect counts[0] > 2 * counts[1]
}

// The proofs leave out the panic in `pick`, since `Rng.weighted` doesn't claim when it succeeds.
test "the dice always have something to pick" (run: Evolution, look: Look) {
  for niche in Niche.all { expect not run.free_parts(niche).is_empty() }
  for part in Part.all {
    forms = part.forms().filter(form => not look.has(form))
    expect not forms.is_empty() and forms.all(form => 0.0 < advantage(form, run.habitat) < 100.0)
  }
}
