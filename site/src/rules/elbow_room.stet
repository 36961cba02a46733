// Keeps a new species clear of the others, without leaving that to chance.
import ./look { Breast, Crest, Feature, LegColor, Look, Part, Throat, parts_unlike }
import ./ties { makes_a_catch, would_catch }

// A newcomer's rivals are its parent and the other eleven birds.
pub const max_rivals = 12

// No way of feeding settles these four parts, and each list has more pairs than there are rivals.
const crests_and_legs: List<(Crest, LegColor)> =
  Crest.all.flat_map(crest => LegColor.all.map(color => (crest, color)))

const throats_and_breasts: List<(Throat, Breast)> =
  Throat.all.flat_map(throat => Breast.all.map(breast => (throat, breast)))

pub spec fn differ_twice(a: Look, b: Look) -> Bool { parts_unlike(a, b) >= 2 }

pub fn is_crowded(look: Look, rivals: [Look]) -> Bool {
  claim result == any rival in rivals { not differ_twice(look, rival) }

  rivals.any(rival => look.differences(rival).size < 2)
}

pub spec fn fits_in(look: Look, parent: Look, neighbors: [Look]) -> Bool {
  differ_twice(look, parent)
    and not makes_a_catch(look, neighbors)
    and every other in neighbors { differ_twice(look, other) }
}

pub spec fn varies_only_in(parts: [Part], a: Look, b: Look) -> Bool {
  every part: Part { parts.has(part) or a.feature(part) == b.feature(part) }
}

// Tries every look that differs from `start` only in these parts, and those most like it first.
pub fn search_for_room(start: Look, parts: [Part], parent: Look, neighbors: [Look]) -> Look? {
  claim match result {
    some(found) => varies_only_in(parts, start, found) and fits_in(found, parent, neighbors)
    none => every look: Look {
      not (varies_only_in(parts, start, look) and fits_in(look, parent, neighbors))
    }
  }

  rivals = [parent] + neighbors
  variations(start, parts)
    .sorted_by(look => look.differences(start).size)
    .first_where(look => not is_crowded(look, rivals) and not would_catch(look, neighbors))
}

fn variations(start: Look, parts: [Part]) -> List<Look> {
  claim every look: Look { result.has(look) == varies_only_in(parts, start, look) }

  var looks: List<Look> = [start]
  for i, part in parts {
    invariant every look: Look { looks.has(look) == varies_only_in(parts[..i], start, look) }

    looks = in_every_form(looks, part)
    prove every look: Look {
      if varies_only_in(parts[..i + 1], start, look) { looks.has(look) }
    } by {
      prove varies_only_in(parts[..i], start, having(look, start.feature(part)))
      prove varies_only_in([part], having(look, start.feature(part)), look)
    }
  }

  looks
}

fn in_every_form(looks: [Look], part: Part) -> List<Look> {
  claim every look: Look {
    result.has(look) == any other in looks { varies_only_in([part], other, look) }
  }

  prove every look: Look { part.forms().has(look.feature(part)) }
  prove every form in part.forms() { form.part() == part }
  prove every look: Look {
    every other in looks {
      if varies_only_in([part], other, look) { having(other, look.feature(part)) == look }
    }
  }

  looks.flat_map(look => part.forms().map(form => having(look, form)))
}

fn having(take look: Look, feature: Feature) -> Look {
  claim every part: Part {
    result.feature(part) == if part == feature.part() { feature } else { (old look).feature(part) }
  }

  look.gain(feature)
  look
}

// Takes a pair from each list that no rival has, which makes two differences from each of them.
pub fn set_apart(look: Look, rivals: [Look]) -> Look {
  proved require rivals.size <= max_rivals
  claim every rival in rivals { differ_twice(result, rival) }
  claim every part: Part {
    part is :crest | :leg_color | :throat | :breast or result.feature(part) == look.feature(part)
  }

  claim terminates
  claim never panics

  (crest, leg_color) = unused(crests_and_legs, rivals.map(it => (it.crest, it.leg_color)))
  (throat, breast) = unused(throats_and_breasts, rivals.map(it => (it.throat, it.breast)))
  Look { ..look, crest, leg_color, throat, breast }
}

fn unused<T: Equal + Copy>(choices: [T], used: [T]) -> T {
  proved require choices.all_distinct(it => it) and used.size < choices.size
  claim not used.has(result)

  prove any choice in choices { not used.has(choice) } by {
    if every choice in choices { used.has(choice) } { pigeonhole(choices, it => it, used) }
  }

  choices.first_where(choice => not used.has(choice)) else panic("every choice is used")
}
