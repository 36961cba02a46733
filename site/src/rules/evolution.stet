// How a look changes on the way down from the ancestor: by need, and by chance.
import json { Json }
import random { Rng }
import ./crowding { Nest, has_room }
import ./elbow_room { differ_twice, fits_in, is_crowded, max_rivals, varies_only_in }
import ./habitat { Habitat }
import ./last_resorts { last_resort_for_species }
import ./look { Feature, Look, Part }
import ./niche { Guild, Niche, suits }
import ./ties { would_catch }

// The parts that chance may change. The bill, the legs and the neck follow from how a bird feeds.
const ornaments: List<Part> = [:tail, :crest, :throat, :wing, :breast, :face, :leg_color]

// Chance needs far fewer than this, but nothing says that it must ever succeed.
const max_mutations = 1000

// One run of evolution. The same three values always give the same birds.
pub data Evolution { ancestor: Look, habitat: Habitat, seed: u32 }

// An ancestor is a plain little bird with a color and two ornaments to hand down.
pub fn ancestor_from(seed: u32) -> Look {
  var rng = random.new(seed), look = Look {}
  look.gain(pick(edit rng, Part.plumage.forms(), _ => 1.0))
  for part in rng.sample(ornaments, 2) {
    look.gain(pick(edit rng, part.forms().filter(form => not look.has(form)), _ => 1.0))
  }

  look
}

// Each branch of the family has dice of its own, so that turning a dial changes only the birds that
// it matters to. A lock can upset that, since it changes the order in which species are grown.
pub fn Evolution.dice(self, branch: Str) -> Rng {
  var index = 0
  for byte in branch.bytes { index = index *% 31 +% Int(byte) }
  random.stream(@seed, index & 0xffff_ffff)
}

pub fn Evolution.guild_forebear(self, guild: Guild) -> Look {
  var rng = @dice("guild {guild.name}")
  var look = Look { ..@ancestor, legs: guild.legs(@habitat) }
  @mutate(edit look, [:plumage], edit rng)
  @mutate(edit look, ornaments, edit rng)
  look
}

pub fn Evolution.genus_forebear(self, parent: Look, niche: Niche) -> Look {
  var rng = @dice("genus {niche.name}")
  var look = @adapted(parent, niche)
  if rng.chance(0.5) { @mutate(edit look, [:plumage], edit rng) }
  @mutate(edit look, @free_parts(niche), edit rng)
  look
}

// A species drifts from its parent until it has two differences from that, and from every other
// bird, and leaves no neighbor caught. `elders` counts the species that its genus has on the plate.
pub fn Evolution.species(
  self,
  parent: Look,
  niche: Niche,
  elders: Int,
  neighbors: [Look],
  elsewhere: [Look],
) -> Look {
  proved require neighbors.size + elsewhere.size < max_rivals
  claim not neighbors.has(result)
  claim differ_twice(result, parent) and every other in neighbors { differ_twice(result, other) }
  claim every other in elsewhere { differ_twice(result, other) }
  claim suits(result, niche, @habitat)
  claim fits_in(result, parent, neighbors, elsewhere)
    or not has_room(Nest { parent, niche, neighbors }, @habitat, elsewhere)
  claim terminates

  var rng = @dice("species {niche.name} {elders}")
  var look = @offshoot(parent, niche, edit rng)
  rivals = [parent] + neighbors
  for _ in 0..max_mutations {
    invariant suits(look, niche, @habitat)

    if not is_crowded(look, rivals) {
      // Birds elsewhere decide where the walk stops, but never where it goes. So places that grew
      // later, and kept clear of this one, don't stop a dial from bringing its birds back.
      if not is_crowded(look, elsewhere) and not would_catch(look, neighbors) { return look }

      // Starting again keeps the family's likeness, but sometimes the only room is farther out.
      if rng.chance(0.9) { look = @offshoot(parent, niche, edit rng) }
    }

    @drift(edit look, niche, edit rng)
  }

  last_resort_for_species(look, @variable_parts(niche), parent, neighbors, elsewhere)
}

fn Evolution.offshoot(self, parent: Look, niche: Niche, edit rng: Rng) -> Look {
  claim suits(result, niche, @habitat)

  var look = @adapted(parent, niche)
  if rng.chance(0.3) { @mutate(edit look, [:plumage], edit rng) }
  look
}

fn Evolution.drift(self, edit look: Look, niche: Niche, edit rng: Rng) {
  claim if suits(old look, niche, @habitat) { suits(look, niche, @habitat) }

  @mutate(edit look, @free_parts(niche), edit rng)
}

fn Evolution.adapted(self, take look: Look, niche: Niche) -> Look {
  claim suits(result, niche, @habitat)

  for feature in niche.adaptations(@habitat) { look.gain(feature) }
  look
}

fn Evolution.free_parts(self, niche: Niche) -> List<Part> {
  claim every part: Part {
    result.has(part)
      == (part != :plumage and not niche.adaptations(@habitat).any(it => it.part() == part))
  }

  settled = niche.adaptations(@habitat).map(feature => feature.part())
  ornaments.filter(part => not settled.has(part))
}

fn Evolution.variable_parts(self, niche: Niche) -> List<Part> {
  claim every a: Look {
    every b: Look {
      if suits(a, niche, @habitat) { suits(b, niche, @habitat) == varies_only_in(result, a, b) }
    }
  }

  [Part.plumage] + @free_parts(niche)
}

// Changes one of these parts. The ancestor's own ornaments are seldom lost, which is what gives the
// family its likeness.
fn Evolution.mutate(self, edit look: Look, parts: [Part], edit rng: Rng) {
  claim every part: Part {
    parts.has(part) or look.feature(part) == (old look).feature(part)
  }

  heirlooms = @ancestor.differences(Look {})
  part = pick(edit rng, parts, it => if heirlooms.has(look.feature(it)) { 0.2 } else { 1.0 })
  forms = part.forms().filter(form => not look.has(form))
  look.gain(pick(edit rng, forms, form => advantage(form, @habitat)))
}

// Colors and streaks that hide a bird are favored, and so are crests that show above tall grass.
fn advantage(feature: Feature, habitat: Habitat) -> F64 {
  (water, grass) = (F64(habitat.water), F64(habitat.grass))
  match feature {
    :plumage(:sandy | :russet) => 5.0 - water
    :plumage(:blue) => 1.0 + water
    :plumage(:green) | :breast(:streaked) | :crest(:fan | :plumes) => 1.0 + grass
    :plumage(:violet) => 1.0 + F64(habitat.fruit)
    :plumage(:pink) => 1.0 + F64(habitat.nectar)
    else => if feature.is_plain() { 1.0 } else { 3.0 }
  }
}

fn pick<T: Copy>(edit rng: Rng, items: [T], weight: fn(T) -> F64) -> T {
  items[rng.weighted(items.map(item => weight(item))) else panic("there's nothing to pick")]
}

Evolution is Json
