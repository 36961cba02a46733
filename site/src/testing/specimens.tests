// Birds and worlds for the tests to start from.
import ../rules/bird { Bird, Name }
import ../rules/habitat { Habitat }
import ../rules/look { Look }
import ../rules/world { World }

// This is for the tests that care only how birds look. It numbers the looks from 1,
// leaving out any repeats.
pub fn birds_like(looks: [Look]) -> List<Bird> {
  var birds = List<Bird>()
  for look in Set.of(looks) {
    birds.push(Bird {
      number: birds.size + 1,
      name: Name { epithet: "Test", noun: "Bird", genus: "Avis", species: "probata" },
      niche: :forager,
      look,
      guild_forebear: look,
      genus_forebear: look,
    })
  }

  birds
}

pub fn six_places_of(habitat: Habitat, seed: u32) -> World {
  var world = World(habitat, seed)
  for _ in 0..5 { world.add_place(habitat, seed) }
  world
}
