import json { Json }
import ./given_name { GivenName, read_alike, seen }
import ./habitat { Habitat }
import ./look { Look }
import ./niche { Niche, finds_food, suits }

part bird/name_rules

pub data Name { epithet: Text, noun: Text, genus: Text, species: Text }

pub fn Name.english(self) -> Text { "{@epithet} {@noun}" }
pub fn Name.latin(self) -> Text { "{@genus} {@species}" }

pub spec fn english_of(name: Name) -> Text { "{name.epithet} {name.noun}" }
pub spec fn latin_of(name: Name) -> Text { "{name.genus} {name.species}" }

// A species descends from the ancestor by way of two forebears: the first of its guild, and then
// the first of its genus, which is all the birds that feed in the same way. `name` is made up, and
// stays underneath any name that someone gives it.
pub data Bird {
  key number: Int,
  name: Name,
  niche: Niche,
  look: Look,
  guild_forebear: Look,
  genus_forebear: Look,
  is_locked: Bool = false,
  given_name: GivenName? = none,
}

pub fn Bird.shown_name(self) -> Text {
  claim result == shown_name_of(self)

  if @given_name is some(given) { given } else { @name.english() }
}

pub spec fn shown_name_of(bird: Bird) -> Text {
  if bird.given_name is some(given) { given } else { english_of(bird.name) }
}

pub fn Bird.is_vagrant_in(self, habitat: Habitat) -> Bool { @niche.living(habitat) == 0 }

// A bird is the same wherever it stands, and whether or not it's locked.
pub spec fn is_same_bird(a: Bird, b: Bird) -> Bool {
  a == Bird { ..b, number: a.number, is_locked: a.is_locked }
}

pub spec fn looks_of(birds: [Bird]) -> [Look] { birds.map(bird => bird.look) }

pub spec fn all_look_different(birds: [Bird]) -> Bool {
  every later in 0..birds.size {
    every earlier in 0..later { birds[earlier].look != birds[later].look }
  }
}

pub spec fn is_at_home(bird: Bird, habitat: Habitat) -> Bool {
  bird.niche.living(habitat) > 0
    and finds_food(bird.niche, habitat)
    and suits(bird.look, bird.niche, habitat)
}

Bird is Json
Name is Json
