import json { Json }
import ./elbow_room { differ_twice }
import ./given_name { GivenName, read_alike, seen }
import ./habitat { Habitat }
import ./look { Look }
import ./niche { Niche, finds_food, suits }

part bird/name_rules

pub data Name { epithet: Text, noun: Text, genus: Text, species: Text }

pub fn Name.english(self) -> Text { "{@epithet} {@noun}" }
pub fn Name.latin(self) -> Text { "{@genus} {@species}" }

pub spec fn english_of(name: Name) -> Text { "{name.epithet} {name.noun}" }
pub spec fn latin_of(name: Name) -> Text { "{name.genus} {name.species}" }

// A species descends from the ancestor by way of two forebears: the first of its guild, and then
// the first of its genus, which is all the birds that feed in the same way. `name` is made up, and
// stays underneath any name that someone gives it.
pub data Bird {
  key number: Int,
  name: Name,
  niche: Niche,
  look: Look,
  guild_forebear: Look,
  genus_forebear: Look,
  is_locked: Bool = false,
  given_name: GivenName? = none,
}

pub fn Bird.shown_name(self) -> Text {
  claim result == shown_name_of(self)

  if @given_name is some(given) { given } else { @name.english() }
}

pub spec fn shown_name_of(bird: Bird) -> Text {
  if bird.given_name is some(given) { given } else { english_of(bird.name) }
}

pub fn Bird.is_vagrant_in(self, habitat: Habitat) -> Bool { @niche.living(habitat) == 0 }

pub spec fn looks_of(birds: [Bird]) -> [Look] { birds.map(bird => bird.look) }

pub spec fn all_look_different(birds: [Bird]) -> Bool {
  every later in 0..birds.size {
    every earlier in 0..later { birds[earlier].look != birds[later].look }
  }
}

pub spec fn is_at_home(bird: Bird, habitat: Habitat) -> Bool {
  bird.niche.living(habitat) > 0
    and finds_food(bird.niche, habitat)
    and suits(bird.look, bird.niche, habitat)
}

// Birds of one guild have the same first forebear, and birds of one genus the same second.
pub spec fn share_forebears(a: Bird, b: Bird) -> Bool {
  (a.niche.guild != b.niche.guild or a.guild_forebear == b.guild_forebear)
    and (a.niche != b.niche or a.genus_forebear == b.genus_forebear)
}

pub spec fn is_one_family(birds: [Bird], elsewhere: [Bird]) -> Bool {
  are_all_kin(birds, elsewhere) and have_own_epithets(birds)
}

pub spec fn are_all_kin(birds: [Bird], elsewhere: [Bird]) -> Bool {
  are_kin(birds) and are_related(birds, elsewhere) and are_related(elsewhere, elsewhere)
}

// This is `are_kin` for birds of several plates, where one may be listed twice.
pub spec fn are_related(here: [Bird], there: [Bird]) -> Bool {
  every a in here {
    every b in there {
      share_forebears(a, b) and (a.look == b.look or differ_twice(a.look, b.look))
    }
  }
}

pub spec fn share_nouns(here: [Bird], there: [Bird]) -> Bool {
  every a in here {
    every b in there { a.niche != b.niche or a.name.noun == b.name.noun }
  }
}

pub spec fn all_share_nouns(birds: [Bird], elsewhere: [Bird]) -> Bool {
  share_nouns(birds, birds) and share_nouns(birds, elsewhere) and share_nouns(elsewhere, elsewhere)
}

// Each bird that has just grown has two differences from every other in the world. This takes
// nothing for granted about the others.
pub spec fn have_new_looks(birds: [Bird], elsewhere: [Bird]) -> Bool {
  every a in birds {
    a.is_locked
      or ((every b in birds { a.number == b.number or differ_twice(a.look, b.look) })
        and every b in elsewhere { differ_twice(a.look, b.look) })
  }
}

// Any two birds fit on one family tree, and differ in two features or more.
pub spec fn are_kin(birds: [Bird]) -> Bool {
  every a in birds {
    every b in birds {
      share_forebears(a, b) and (a.number == b.number or differ_twice(a.look, b.look))
    }
  }
}

pub spec fn have_own_epithets(birds: [Bird]) -> Bool {
  every a in birds {
    every b in birds { a.number == b.number or a.name.epithet != b.name.epithet }
  }
}

Bird is Json
Name is Json
