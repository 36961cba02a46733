// Keeps a new species clear of the others, without leaving that to chance.
import ./counting { some_look_is_free }
import ./look { Feature, Look, Part, parts_unlike }
import ./ties { makes_a_catch, would_catch }

// A newcomer's rivals are its parent and the other 71 birds of a full world.
pub const max_rivals = 72

// No way of feeding settles these parts.
pub const unsettled: List<Part> = [:plumage, :crest, :throat, :breast, :leg_color]

pub spec fn differ_twice(a: Look, b: Look) -> Bool { parts_unlike(a, b) >= 2 }

pub proof fn differences_are_mutual() {
  claim every a: Look {
    every b: Look {
      differ_twice(a, b) == differ_twice(b, a) and not differ_twice(a, a)
    }
  }
}

pub fn is_crowded(look: Look, rivals: [Look]) -> Bool {
  claim result == any rival in rivals { not differ_twice(look, rival) }

  rivals.any(rival => look.differences(rival).size < 2)
}

// The neighbors share its plate. Birds that live elsewhere can crowd it, but can't catch it.
pub spec fn fits_in(look: Look, parent: Look, neighbors: [Look], elsewhere: [Look]) -> Bool {
  differ_twice(look, parent)
    and not makes_a_catch(look, neighbors)
    and (every other in neighbors { differ_twice(look, other) })
    and every other in elsewhere { differ_twice(look, other) }
}

pub spec fn varies_only_in(parts: [Part], a: Look, b: Look) -> Bool {
  every part: Part { parts.has(part) or a.feature(part) == b.feature(part) }
}

// Tries every look that differs from `start` only in these parts, and those most like it first.
pub fn search_for_room(
  start: Look,
  parts: [Part],
  parent: Look,
  neighbors: [Look],
  elsewhere: [Look],
) -> Look? {
  claim match result {
    some(found) =>
      varies_only_in(parts, start, found) and fits_in(found, parent, neighbors, elsewhere)
    none => every look: Look {
      not (varies_only_in(parts, start, look) and fits_in(look, parent, neighbors, elsewhere))
    }
  }

  rivals = [parent] + neighbors + elsewhere
  variations(start, parts)
    .sorted_by(look => look.differences(start).size)
    .first_where(look => not is_crowded(look, rivals) and not would_catch(look, neighbors))
}

fn variations(start: Look, parts: [Part]) -> List<Look> {
  claim every look: Look { result.has(look) == varies_only_in(parts, start, look) }

  var looks: List<Look> = [start]
  for i, part in parts {
    invariant every look: Look { looks.has(look) == varies_only_in(parts[..i], start, look) }

    looks = in_every_form(looks, part)
    prove every look: Look {
      if varies_only_in(parts[..i + 1], start, look) { looks.has(look) }
    } by {
      prove varies_only_in(parts[..i], start, having(look, start.feature(part)))
      prove varies_only_in([part], having(look, start.feature(part)), look)
    }
  }

  looks
}

fn in_every_form(looks: [Look], part: Part) -> List<Look> {
  claim every look: Look {
    result.has(look) == any other in looks { varies_only_in([part], other, look) }
  }

  prove every look: Look { part.forms().has(look.feature(part)) }
  prove every form in part.forms() { form.part() == part }
  prove every look: Look {
    every other in looks {
      if varies_only_in([part], other, look) { having(other, look.feature(part)) == look }
    }
  }

  looks.flat_map(look => part.forms().map(form => having(look, form)))
}

fn having(take look: Look, feature: Feature) -> Look {
  claim every part: Part {
    result.feature(part) == if part == feature.part() { feature } else { (old look).feature(part) }
  }

  look.gain(feature)
  look
}

// The unsettled parts make 1,440 looks, and a rival crowds only 18 of them, so some are always
// free.
pub fn set_apart(look: Look, rivals: [Look]) -> Look {
  proved require rivals.size <= max_rivals
  claim every rival in rivals { differ_twice(result, rival) }
  claim varies_only_in(unsettled, look, result)
  claim terminates
  claim never panics

  proof some_look_is_free(look, rivals)
  variations(look, unsettled).first_where(it => not is_crowded(it, rivals))
    else panic("every look is crowded")
}
