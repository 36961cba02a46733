import json { Json }
import ./elbow_room { differ_twice }
import ./habitat { Habitat }
import ./look { Look }
import ./niche { Niche, finds_food, suits }

pub data Name { epithet: Text, noun: Text, genus: Text, species: Text }

pub fn Name.english(self) -> Text { "{@epithet} {@noun}" }
pub fn Name.latin(self) -> Text { "{@genus} {@species}" }

pub fn Name.clashes_with(self, other: Name) -> Bool {
  @english() == other.english() or @latin() == other.latin()
}

// A species descends from the ancestor by way of two forebears: the first of its guild, and then
// the first of its genus, which is all the birds that feed in the same way.
pub data Bird {
  key number: Int,
  name: Name,
  niche: Niche,
  look: Look,
  guild_forebear: Look,
  genus_forebear: Look,
  is_locked: Bool = false,
}

pub fn Bird.is_vagrant_in(self, habitat: Habitat) -> Bool { @niche.living(habitat) == 0 }

pub spec fn looks_of(birds: [Bird]) -> [Look] { birds.map(bird => bird.look) }

pub spec fn all_look_different(birds: [Bird]) -> Bool {
  every later in 0..birds.size {
    every earlier in 0..later { birds[earlier].look != birds[later].look }
  }
}

// Birds that look the same have the same two names, and birds that look different share neither.
pub fn names_agree(a: Bird, b: Bird) -> Bool {
  (a.name.english() == b.name.english()) == (a.look == b.look)
    and (a.name.latin() == b.name.latin()) == (a.look == b.look)
}

pub spec fn is_at_home(bird: Bird, habitat: Habitat) -> Bool {
  bird.niche.living(habitat) > 0
    and finds_food(bird.niche, habitat)
    and suits(bird.look, bird.niche, habitat)
}

// Birds of one guild have the same first forebear, and birds of one genus the same second.
pub spec fn share_forebears(a: Bird, b: Bird) -> Bool {
  (a.niche.guild != b.niche.guild or a.guild_forebear == b.guild_forebear)
    and (a.niche != b.niche or a.genus_forebear == b.genus_forebear)
}

pub spec fn is_one_family(birds: [Bird]) -> Bool { are_kin(birds) and have_own_epithets(birds) }

// Any two birds fit on one family tree, and differ in two features or more.
pub spec fn are_kin(birds: [Bird]) -> Bool {
  every a in birds {
    every b in birds {
      share_forebears(a, b) and (a.number == b.number or differ_twice(a.look, b.look))
    }
  }
}

pub spec fn have_own_epithets(birds: [Bird]) -> Bool {
  every a in birds {
    every b in birds { a.number == b.number or a.name.epithet != b.name.epithet }
  }
}

Bird is Json
Name is Json
