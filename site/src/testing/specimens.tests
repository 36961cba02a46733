// Makes birds by hand, for the tests that care only how they look.
import ../rules/bird { Bird, Name }
import ../rules/look { Look }

// Numbers the looks from 1, leaving out any repeats.
pub fn birds_like(looks: [Look]) -> List<Bird> {
  var birds = List<Bird>()
  for look in Set.of(looks) {
    birds.push(Bird {
      number: birds.size + 1,
      name: Name { epithet: "Test", noun: "Bird", genus: "Avis", species: "probata" },
      niche: :forager,
      look,
      guild_forebear: look,
      genus_forebear: look,
    })
  }

  birds
}
