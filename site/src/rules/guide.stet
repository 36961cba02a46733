// One page of the field guide, which is all that a person makes here.
import ./evolution { Evolution, ancestor_from }
import ./flock { Flock }
import ./habitat { Habitat }
import ./names { place_name }

pub data Guide { place: Text, run: Evolution, flock: Flock }

pub fn Guide.new(habitat: Habitat, seed: u32) -> Guide {
  run = Evolution { ancestor: ancestor_from(seed), habitat, seed }
  Guide { place: place_name(seed), run, flock: Flock(run) }
}

pub fn Guide.title(self) -> Text { "Birds of the {@place} {@run.habitat.landscape()}" }
