// Every rule that compares birds' names. A bird has a made-up English name, a made-up Latin one,
// and perhaps a given one. They're compared in two ways, and a rule that uses one is named for it.
//
// - By reading, which leaves out the characters that don't show, and how an accent is encoded. A
//   world always keeps these rules.
// - By spelling, character for character. A save has to keep only these, and is then mended.
//
// Where a method has the name of a spec function, the method is the code, and the spec function is
// what it's proved against. They're written separately, so that one slip can't change both.
part of bird

// Birds that look the same have the same names, which show, and birds that look different have none
// that read alike. That covers a made-up name that's hidden by a given one, since it can come back
// at any time.
pub spec fn reading_follows_looks(a: Bird, b: Bird) -> Bool {
  if a.look == b.look {
    english_of(a.name) == english_of(b.name)
      and latin_of(a.name) == latin_of(b.name)
      and a.given_name == b.given_name
      and not has_an_invisible_name(a)
  } else {
    not english_or_latin_reads_like(a.name, b.name)
      and not given_name_reads_like_a_name_of(a, b)
      and not given_name_reads_like_a_name_of(b, a)
  }
}

pub spec fn reading_follows_looks_between(here: [Bird], there: [Bird]) -> Bool {
  every a in here {
    every b in there { reading_follows_looks(a, b) }
  }
}

pub spec fn has_an_invisible_name(bird: Bird) -> Bool {
  bird.given_name is some(given) and seen(given).is_empty()
}

pub spec fn english_or_latin_reads_like(a: Name, b: Name) -> Bool {
  seen(english_of(a)) == seen(english_of(b)) or seen(latin_of(a)) == seen(latin_of(b))
}

pub fn Name.english_or_latin_reads_like(self, other: Name) -> Bool {
  claim result == english_or_latin_reads_like(self, other)

  read_alike(@english(), other.english()) or read_alike(@latin(), other.latin())
}

pub spec fn given_name_reads_like(bird: Bird, name: Text) -> Bool {
  bird.given_name is some(given) and seen(given) == seen(name)
}

pub fn Bird.given_name_reads_like(self, name: Str) -> Bool {
  claim result == given_name_reads_like(self, name)

  @given_name is some(given) and read_alike(given, name)
}

// The made-up name counts even while a given one hides it.
pub spec fn given_or_english_reads_like(bird: Bird, name: Text) -> Bool {
  seen(english_of(bird.name)) == seen(name) or given_name_reads_like(bird, name)
}

pub fn Bird.given_or_english_reads_like(self, name: Str) -> Bool {
  claim result == given_or_english_reads_like(self, name)

  @given_name_reads_like(name) or read_alike(name, @name.english())
}

pub spec fn given_name_reads_like_a_name_of(bird: Bird, other: Bird) -> Bool {
  bird.given_name is some(given) and given_or_english_reads_like(other, given)
}

// One of the bird's three names reads like this made-up English or Latin name.
pub spec fn any_name_reads_like(bird: Bird, name: Name) -> Bool {
  english_or_latin_reads_like(bird.name, name) or given_name_reads_like(bird, english_of(name))
}

// She may give this name to the bird that has this look.
pub spec fn reads_like_no_other_bird(name: Text, look: Look, birds: [Bird]) -> Bool {
  every other in birds {
    other.look == look or not given_or_english_reads_like(other, name)
  }
}

// A save opens without such a name.
pub spec fn given_name_reads_badly(bird: Bird, birds: [Bird]) -> Bool {
  has_an_invisible_name(bird) or any other in birds {
    other.look != bird.look and given_name_reads_like_a_name_of(bird, other)
  }
}

// Twins are different birds whose made-up names read alike. Only a save can have them.
pub spec fn are_reading_twins(a: Bird, b: Bird) -> Bool {
  a.look != b.look and english_or_latin_reads_like(a.name, b.name)
}

pub spec fn has_a_reading_twin(bird: Bird, birds: [Bird]) -> Bool {
  any other in birds { are_reading_twins(other, bird) }
}

pub spec fn reading_follows_looks_but_for_twins(birds: [Bird]) -> Bool {
  every a in birds {
    every b in birds {
      if a.look == b.look {
        reading_follows_looks(a, b)
      } else {
        not given_name_reads_like_a_name_of(a, b)
      }
    }
  }
}

// Birds that look the same have the same names, and birds that look different have none that are
// spelled the same.
pub spec fn spelling_follows_looks(a: Bird, b: Bird) -> Bool {
  is_alike = a.look == b.look
  (english_of(a.name) == english_of(b.name)) == is_alike
    and (latin_of(a.name) == latin_of(b.name)) == is_alike
    and if is_alike {
      a.given_name == b.given_name
    } else {
      (if a.given_name is some(given) { given != english_of(b.name) })
        and (if b.given_name is some(given) { given != english_of(a.name) })
        and (a.given_name is none or a.given_name != b.given_name)
    }
}

pub fn Bird.spelling_follows_looks(self, other: Bird) -> Bool {
  claim result == spelling_follows_looks(self, other)

  is_alike = @look == other.look
  (@name.english() == other.name.english()) == is_alike
    and (@name.latin() == other.name.latin()) == is_alike
    and if is_alike {
      @given_name == other.given_name
    } else {
      not @given_name_is_spelled_like_a_name_of(other)
        and not other.given_name_is_spelled_like_a_name_of(self)
    }
}

fn Bird.given_name_is_spelled_like_a_name_of(self, other: Bird) -> Bool {
  @given_name is some(given) and (given == other.name.english() or @given_name == other.given_name)
}

pub spec fn spelling_follows_looks_between(here: [Bird], there: [Bird]) -> Bool {
  every a in here {
    every b in there { spelling_follows_looks(a, b) }
  }
}

// The rest are for a new bird's name, and compare in both ways. A bird blocks a name that reads
// like one of its own, or whose epithet is spelled like its own.
pub spec fn blocks_on_its_plate(bird: Bird, name: Name) -> Bool {
  bird.name.epithet == name.epithet or any_name_reads_like(bird, name)
}

// From another plate, its epithet blocks only the birds of its own genus.
pub spec fn blocks_from_afar(bird: Bird, name: Name, niche: Niche) -> Bool {
  if bird.niche == niche {
    blocks_on_its_plate(bird, name)
  } else {
    any_name_reads_like(bird, name)
  }
}

// This is the code for those two. Whole names are compared as well as epithets, since a person or a
// file may give a bird any names at all.
pub fn is_unblocked(name: Name, niche: Niche, neighbors: [Bird], elsewhere: [Bird]) -> Bool {
  claim result
    == ((every bird in neighbors { not blocks_on_its_plate(bird, name) })
      and every bird in elsewhere { not blocks_from_afar(bird, name, niche) })

  not neighbors.any(bird => bird.name.epithet == name.epithet)
    and not elsewhere.any(bird => bird.niche == niche and bird.name.epithet == name.epithet)
    and not (neighbors + elsewhere).any(
      bird => bird.name.english_or_latin_reads_like(name)
        or bird.given_name_reads_like(name.english())
    )
}

// Each bird that has just grown has no given name, and a made-up one that reads like no other
// bird's. Nor does it have the epithet of one of its genus elsewhere.
pub spec fn have_new_names(birds: [Bird], elsewhere: [Bird]) -> Bool {
  every a in birds {
    a.is_locked
      or (a.given_name is none
        and (every b in birds { a.number == b.number or not any_name_reads_like(b, a.name) })
        and every b in elsewhere {
          not any_name_reads_like(b, a.name)
            and (a.niche != b.niche or a.name.epithet != b.name.epithet)
        })
  }
}
