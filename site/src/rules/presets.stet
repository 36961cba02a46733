// Habitats to start from.
import ./habitat { Habitat }

pub table Preset | label: Str {
  marsh          | "Marsh"
  prairie        | "Prairie"
  lagoon         | "Lagoon"
  orchard        | "Orchard"
}

pub table Preset.habitat(self) -> Habitat {
  :marsh   => Habitat { water: 3, grass: 2, seeds: 3, fruit: 2, nectar: 2, insects: 2, worms: 2, fish: 2 }
  :prairie => Habitat { water: 1, grass: 4, seeds: 4, nectar: 1, insects: 4, worms: 2 }
  :lagoon  => Habitat { water: 4, grass: 1, seeds: 2, insects: 2, worms: 3, fish: 4 }
  :orchard => Habitat { grass: 1, seeds: 2, fruit: 4, nectar: 3, insects: 2, worms: 1 }
}
