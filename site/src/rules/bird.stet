import json { Json }
import ./elbow_room { differ_twice }
import ./given_name { GivenName, read_alike, seen }
import ./habitat { Habitat }
import ./look { Look }
import ./niche { Niche, finds_food, suits }

pub data Name { epithet: Text, noun: Text, genus: Text, species: Text }

pub fn Name.english(self) -> Text { "{@epithet} {@noun}" }
pub fn Name.latin(self) -> Text { "{@genus} {@species}" }

pub fn Name.clashes_with(self, other: Name) -> Bool {
  claim result == clash(self, other)

  read_alike(@english(), other.english()) or read_alike(@latin(), other.latin())
}

pub spec fn english_of(name: Name) -> Text { "{name.epithet} {name.noun}" }
pub spec fn latin_of(name: Name) -> Text { "{name.genus} {name.species}" }

pub spec fn clash(a: Name, b: Name) -> Bool {
  seen(english_of(a)) == seen(english_of(b)) or seen(latin_of(a)) == seen(latin_of(b))
}

// A species descends from the ancestor by way of two forebears: the first of its guild, and then
// the first of its genus, which is all the birds that feed in the same way. `name` is made up, and
// stays underneath any name that someone gives it.
pub data Bird {
  key number: Int,
  name: Name,
  niche: Niche,
  look: Look,
  guild_forebear: Look,
  genus_forebear: Look,
  is_locked: Bool = false,
  given_name: GivenName? = none,
}

pub fn Bird.shown_name(self) -> Text {
  claim result == shown_name_of(self)

  if @given_name is some(given) { given } else { @name.english() }
}

pub spec fn shown_name_of(bird: Bird) -> Text {
  if bird.given_name is some(given) { given } else { english_of(bird.name) }
}

pub fn Bird.was_given(self, name: Str) -> Bool {
  claim result == is_called(self, name)

  @given_name is some(given) and read_alike(given, name)
}

// This goes for its made-up name too, even while a given one hides it.
pub fn Bird.answers_to(self, name: Str) -> Bool {
  claim result == goes_by(self, name)

  @was_given(name) or read_alike(name, @name.english())
}

pub fn Bird.is_vagrant_in(self, habitat: Habitat) -> Bool { @niche.living(habitat) == 0 }

// A saved world is held only to how its names are spelled. Those that just read alike are mended.
pub fn Bird.agrees_with(self, other: Bird) -> Bool {
  claim result == are_spelled_by_looks(self, other)

  is_alike = @look == other.look
  (@name.english() == other.name.english()) == is_alike
    and (@name.latin() == other.name.latin()) == is_alike
    and if is_alike {
      @given_name == other.given_name
    } else {
      not @has_taken_a_name_of(other) and not other.has_taken_a_name_of(self)
    }
}

fn Bird.has_taken_a_name_of(self, other: Bird) -> Bool {
  @given_name is some(given) and (given == other.name.english() or @given_name == other.given_name)
}

pub spec fn are_spelled_by_looks(a: Bird, b: Bird) -> Bool {
  is_alike = a.look == b.look
  (english_of(a.name) == english_of(b.name)) == is_alike
    and (latin_of(a.name) == latin_of(b.name)) == is_alike
    and if is_alike {
      a.given_name == b.given_name
    } else {
      (if a.given_name is some(given) { given != english_of(b.name) })
        and (if b.given_name is some(given) { given != english_of(a.name) })
        and (a.given_name is none or a.given_name != b.given_name)
    }
}

pub spec fn looks_of(birds: [Bird]) -> [Look] { birds.map(bird => bird.look) }

pub spec fn all_look_different(birds: [Bird]) -> Bool {
  every later in 0..birds.size {
    every earlier in 0..later { birds[earlier].look != birds[later].look }
  }
}

// Birds that look the same have the same names, which show, and birds that look different have none
// that read alike. That covers a made-up name that's hidden by a given one, since it can come back
// at any time.
pub spec fn are_named_by_looks(a: Bird, b: Bird) -> Bool {
  if a.look == b.look {
    english_of(a.name) == english_of(b.name)
      and latin_of(a.name) == latin_of(b.name)
      and a.given_name == b.given_name
      and not has_an_invisible_name(a)
  } else {
    not clash(a.name, b.name) and not has_a_name_of(a, b) and not has_a_name_of(b, a)
  }
}

pub spec fn has_an_invisible_name(bird: Bird) -> Bool {
  bird.given_name is some(given) and seen(given).is_empty()
}

pub spec fn has_a_name_of(bird: Bird, other: Bird) -> Bool {
  bird.given_name is some(given) and goes_by(other, given)
}

pub spec fn goes_by(bird: Bird, name: Text) -> Bool {
  seen(english_of(bird.name)) == seen(name) or is_called(bird, name)
}

pub spec fn is_called(bird: Bird, name: Text) -> Bool {
  bird.given_name is some(given) and seen(given) == seen(name)
}

// No other bird can have this made-up name while this one lives.
pub spec fn reserves(bird: Bird, name: Name) -> Bool {
  clash(bird.name, name) or is_called(bird, english_of(name))
}

pub spec fn names_agree(here: [Bird], there: [Bird]) -> Bool {
  every a in here {
    every b in there { are_named_by_looks(a, b) }
  }
}

pub spec fn is_at_home(bird: Bird, habitat: Habitat) -> Bool {
  bird.niche.living(habitat) > 0
    and finds_food(bird.niche, habitat)
    and suits(bird.look, bird.niche, habitat)
}

// Birds of one guild have the same first forebear, and birds of one genus the same second.
pub spec fn share_forebears(a: Bird, b: Bird) -> Bool {
  (a.niche.guild != b.niche.guild or a.guild_forebear == b.guild_forebear)
    and (a.niche != b.niche or a.genus_forebear == b.genus_forebear)
}

pub spec fn is_one_family(birds: [Bird], elsewhere: [Bird]) -> Bool {
  are_all_kin(birds, elsewhere) and have_own_epithets(birds)
}

pub spec fn are_all_kin(birds: [Bird], elsewhere: [Bird]) -> Bool {
  are_kin(birds) and are_related(birds, elsewhere) and are_related(elsewhere, elsewhere)
}

// This is `are_kin` for birds of several plates, where one may be listed twice.
pub spec fn are_related(here: [Bird], there: [Bird]) -> Bool {
  every a in here {
    every b in there {
      share_forebears(a, b) and (a.look == b.look or differ_twice(a.look, b.look))
    }
  }
}

pub spec fn share_nouns(here: [Bird], there: [Bird]) -> Bool {
  every a in here {
    every b in there { a.niche != b.niche or a.name.noun == b.name.noun }
  }
}

pub spec fn all_share_nouns(birds: [Bird], elsewhere: [Bird]) -> Bool {
  share_nouns(birds, birds) and share_nouns(birds, elsewhere) and share_nouns(elsewhere, elsewhere)
}

// Each bird that has just grown has two differences from every other in the world, and names of its
// own. This takes nothing for granted about the others.
pub spec fn have_new_looks(birds: [Bird], elsewhere: [Bird]) -> Bool {
  every a in birds {
    a.is_locked
      or ((every b in birds { a.number == b.number or differ_twice(a.look, b.look) })
        and every b in elsewhere { differ_twice(a.look, b.look) })
  }
}

pub spec fn have_new_names(birds: [Bird], elsewhere: [Bird]) -> Bool {
  every a in birds {
    a.is_locked
      or (a.given_name is none
        and (every b in birds { a.number == b.number or not reserves(b, a.name) })
        and every b in elsewhere {
          not reserves(b, a.name) and (a.niche != b.niche or a.name.epithet != b.name.epithet)
        })
  }
}

// Any two birds fit on one family tree, and differ in two features or more.
pub spec fn are_kin(birds: [Bird]) -> Bool {
  every a in birds {
    every b in birds {
      share_forebears(a, b) and (a.number == b.number or differ_twice(a.look, b.look))
    }
  }
}

pub spec fn have_own_epithets(birds: [Bird]) -> Bool {
  every a in birds {
    every b in birds { a.number == b.number or a.name.epithet != b.name.epithet }
  }
}

Bird is Json
Name is Json
