// The ways of feeding, the body that each one calls for, and how well a habitat supports it.
import json { Json }
import ./habitat { Dial, Habitat }
import ./look { Bill, Feature, Legs, Look }

// The great branches of the family, by where they find their food.
pub table Guild | title: Str {
  wader         | "Waders"
  swimmer       | "Swimmers"
  walker        | "Walkers"
  percher       | "Perchers"
}

pub table Niche | guild: Guild | bill: Bill | food: Dial? | habit: Str {
  spearer       | :wader       | :dagger    | :fish       | "Spears fish in the shallows"
  sifter        | :wader       | :spoon     | :fish       | "Sifts the water for fry"
  sweeper       | :wader       | :upturned  | :insects    | "Sweeps pools for larvae"
  prober        | :wader       | :probe     | :worms      | "Probes the mud for worms"
  diver         | :swimmer     | :dagger    | :fish       | "Dives for fish"
  dabbler       | :swimmer     | :flat      | :seeds      | "Dabbles for floating seeds"
  stalker       | :walker      | :hooked    | :insects    | "Runs down locusts"
  digger        | :walker      | :sickle    | :worms      | "Digs worms out of the soil"
  forager       | :walker      | :cone      | :seeds      | "Cracks fallen seeds"
  gulper        | :percher     | :huge      | :fruit      | "Swallows fruit whole"
  peeler        | :percher     | :hooked    | :fruit      | "Peels fruit for the pips"
  sipper        | :percher     | :sickle    | :nectar     | "Sips nectar from flowers"
  hawker        | :percher     | :fine      | :insects    | "Catches flies on the wing"
  gleaner       | :percher     | :fine      | :insects    | "Picks insects off the stems"
  scavenger     | :walker      | :hooked    | none        | "Lives on what the wind brings"
}

// This doesn't rest on the figures in `living`. Nobody lives on a food that isn't there, wades or
// swims on dry land, or scavenges where there's something better.
pub spec fn finds_food(niche: Niche, habitat: Habitat) -> Bool {
  food = niche.food else return habitat.is_barren()
  needs_water = food == :fish or niche.guild is :wader | :swimmer
  habitat.level(food) > 0 and (habitat.water > 0 or not needs_water)
}

// A body suits if it has the bill for its food, the legs for its ground, a neck that reaches, and
// whatever else the niche calls for.
pub spec fn suits(look: Look, niche: Niche, habitat: Habitat) -> Bool {
  look.bill == niche.bill
    and look.legs == niche.guild.legs(habitat)
    and (look.legs != :stilts or look.neck == :long)
    and every feature in niche.adaptations(habitat) { look.has(feature) }
}

pub proof fn somebody_can_live_in(habitat: Habitat) {
  claim any niche in Niche.all { niche.living(habitat) > 0 }
}

// How good a living there is in this way of feeding. Zero means that a bird would starve.
pub fn Niche.living(self, habitat: Habitat) -> Int {
  claim result >= 0
  claim if result > 0 { finds_food(self, habitat) }

  // Each list says how well the niche does at each setting of the water or the grass.
  (water, grass) = (habitat.water, habitat.grass)
  match self {
    :spearer => habitat.fish * [0, 3, 5, 6, 3][water]
    :sifter => habitat.fish * [0, 0, 3, 5, 3][water]
    :sweeper => habitat.insects * [0, 1, 4, 5, 3][water]
    :prober => habitat.worms * [0, 3, 6, 5, 2][water]
    :diver => habitat.fish * [0, 0, 0, 2, 6][water]
    :dabbler => habitat.seeds * [0, 0, 2, 4, 6][water]
    :stalker => habitat.insects * [5, 4, 2, 1, 0][water]
    :digger => habitat.worms * [5, 5, 2, 1, 0][water]
    :forager => habitat.seeds * [6, 6, 4, 2, 1][water]
    :gulper => habitat.fruit * 6
    :peeler => min(habitat.fruit, habitat.seeds + 1) * 5
    :sipper => habitat.nectar * 6
    :hawker => habitat.insects * [5, 5, 3, 2, 2][grass]
    :gleaner => habitat.insects * [0, 1, 3, 5, 6][grass]
    :scavenger => if habitat.is_barren() { 1 } else { 0 }
  }
}

// The features that this way of feeding settles. The rest are left to chance.
pub fn Niche.adaptations(self, habitat: Habitat) -> List<Feature> {
  legs = @guild.legs(habitat)

  // A bird on stilts needs a long neck to reach its food.
  has_long_neck = legs == :stilts or self is :spearer | :diver
  var features: List<Feature> = [
    :bill(@bill),
    :legs(legs),
    :neck(if has_long_neck { :long } else { :short }),
  ]
  if self == :hawker { features.push(:tail(:forked)) }
  if self == :gleaner { features.push(:tail(:cocked)) }

  // A mask cuts the glare for a hunter, and a flash of the wing startles insects into the open.
  if self == :stalker { features.push(:face(:mask)) }
  if self == :gleaner { features.push(:wing(:flash)) }
  features
}

// Waders have to stand above the water, and walkers have to see over the grass.
pub fn Guild.legs(self, habitat: Habitat) -> Legs {
  match self {
    :wader => if habitat.water >= 3 { :stilts } else { :middling }
    :walker => [Legs.stubby, :middling, :middling, :stilts, :stilts][habitat.grass]
    :swimmer | :percher => :stubby
  }
}

Niche is Json
