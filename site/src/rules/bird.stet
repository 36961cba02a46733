import json { Json }
import ./look { Look }
import ./niche { Niche }

pub data Name { epithet: Text, noun: Text, genus: Text, species: Text }

pub fn Name.english(self) -> Text { "{@epithet} {@noun}" }
pub fn Name.latin(self) -> Text { "{@genus} {@species}" }

// A species descends from the ancestor by way of two forebears: the first of its guild, and then
// the first of its genus, which is all the birds that feed in the same way.
pub data Bird {
  key number: Int,
  name: Name,
  niche: Niche,
  look: Look,
  guild_forebear: Look,
  genus_forebear: Look,
  is_locked: Bool = false,
}

pub spec fn all_look_different(birds: [Bird]) -> Bool {
  every later in 0..birds.size {
    every earlier in 0..later { birds[earlier].look != birds[later].look }
  }
}

Bird is Json
Name is Json
