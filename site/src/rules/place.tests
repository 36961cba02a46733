import codec
import sha256
import ./look { Look, Part }
import ./presets { Preset }

fn changes_besides(parts: [Part], parent: Look, child: Look) -> Int {
  child.differences(parent).count(feature => not parts.has(feature.part()))
}

// The claims say that cousins share their forebears, but not where those came from.
test "every forebear is within an ornament of its parent, back to the one ancestor" (
  habitats: [Habitat; 2],
  seeds: [u32; 2],
  locks: [Bool; 12],
) {
  var place = Place(habitats[0], seeds[0])
  for i, is_locked in locks { place.flock.set_locked(i + 1, is_locked) }
  place.move_to(habitats[1], [])
  place.regrow(seeds[1], [])
  for bird in place.flock.birds {
    expect changes_besides([:plumage, :legs], place.run.ancestor, bird.guild_forebear) == 1

    adapted = bird.niche.adaptations(habitats[1]).map(feature => feature.part())
    expect changes_besides(adapted + [Part.plumage], bird.guild_forebear, bird.genus_forebear) == 1
  }
}

// The digest was taken before there were worlds.
test "a place by itself grows the birds that it always has" {
  var grown = ""
  for i, habitat in Preset.all.map(preset => preset.habitat()) + [Habitat { seeds: 3 }] {
    var place = Place(habitat, 7)
    grown.add(json.encode(place))
    for number in 1..=6 {
      place.regrow(u32(10 * i + number), [])
      grown.add(json.encode(place))
      place.flock.set_locked(2 * number, true)
    }
  }

  expect codec.hex(sha256.sha256(grown)[..8]) == "b86f6e7a41634761"
}
