// The dials that describe a place.
import json { Json }

pub const top_level = 4

pub type Level = Int where 0 <= it <= top_level

pub table Dial | label: Str {
  water        | "Water"
  grass        | "Grass"
  seeds        | "Seeds"
  fruit        | "Fruit"
  nectar       | "Nectar"
  insects      | "Insects"
  worms        | "Worms"
  fish         | "Fish"
}

pub const foods: List<Dial> = [:seeds, :fruit, :nectar, :insects, :worms, :fish]

pub data Habitat {
  water: Level = 0,
  grass: Level = 0,
  seeds: Level = 0,
  fruit: Level = 0,
  nectar: Level = 0,
  insects: Level = 0,
  worms: Level = 0,
  fish: Level = 0,
}

pub fn Habitat.level(self, dial: Dial) -> edit Level {
  match dial {
    :water => @water
    :grass => @grass
    :seeds => @seeds
    :fruit => @fruit
    :nectar => @nectar
    :insects => @insects
    :worms => @worms
    :fish => @fish
  }
}

// How much of a food there really is, since fish can't live on dry land.
pub fn Habitat.supply(self, food: Dial) -> Level {
  if food == :fish and @water == 0 { 0 } else { @level(food) }
}

pub fn Habitat.is_barren(self) -> Bool {
  claim result
    == (@seeds + @fruit + @nectar + @insects + @worms == 0 and (@fish == 0 or @water == 0))

  foods.all(food => @supply(food) == 0)
}

pub fn Habitat.reading(self, dial: Dial) -> Text {
  scale = match dial {
    :water => ["bone dry", "puddles", "shallow pools", "wide shallows", "deep water"]
    :grass => ["bare ground", "ankle high", "knee high", "waist high", "head high"]
    else => ["none", "scarce", "some", "plenty", "teeming"]
  }

  scale[@level(dial)]
}

pub fn Habitat.summary(self) -> Text {
  water = if @water == 0 { "dust" } else { @reading(:water) }
  grass = if @grass == 0 { "bare ground" } else { "{@reading(:grass).replace(" ", "-")} grass" }
  "Twelve cousins from a land of {water} and {grass}"
}

pub fn Habitat.landscape(self) -> Text {
  if @fruit >= 3 and @water <= 2 { "Groves" } else { landscape_for(@water, @grass) }
}

table landscape_for(water: Level, grass: Level) -> Str {
  0     | 0     => "Desert"
  0..=1 | 0..=1 => "Barrens"
  0..=1 | 2     => "Steppe"
  0..=1 | _     => "Prairie"
  2..=3 | 0..=1 => "Mudflats"
  2     | _     => "Meadows"
  3     | _     => "Marshes"
  _     | 0..=2 => "Lagoon"
  _     | _     => "Reedbeds"
}

Habitat is Json
