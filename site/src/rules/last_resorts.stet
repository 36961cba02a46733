// What growth falls back on when chance fails. There are three last resorts, in this order.
//
// 1. `search_for_room` is for a new species that has used up its mutations without fitting in. It
//    tries every look that suits the species.
// 2. `set_apart` is for one that none of those looks fits. It always finds two differences from
//    every other bird, but may leave a bird caught.
// 3. `with_badges` is for a finished plate that has no locks, and on which a bird was left caught.
//    It gives all twelve a marking of their own, unless that would crowd a bird elsewhere.
//
// A bird that's still caught has its "Compare". No plate is known that needs the last two.
import ./bird { Bird, all_look_different, is_at_home, looks_of }
import ./counting_looks { some_look_is_free }
import ./elbow_room { differ_twice, fits_in, is_crowded, max_rivals, unsettled, varies_only_in }
import ./habitat { Habitat }
import ./kinship { have_new_looks, keeps_family_rules }
import ./look { Breast, Feature, LegColor, Look, Part }
import ./ties { none_caught, stands_out, would_catch }

// No way of feeding settles these parts.
const badges: List<Feature> = [
  :plumage(:russet), :plumage(:green), :plumage(:blue), :plumage(:violet), :plumage(:pink),
  :crest(:spike), :crest(:plumes), :crest(:fan), :crest(:curl),
  :throat(:scarlet), :throat(:golden), :throat(:black),
]

// `start` is where chance left the species, and `parts` are those that may still change.
pub fn last_resort_for_species(
  start: Look,
  parts: [Part],
  parent: Look,
  neighbors: [Look],
  elsewhere: [Look],
) -> Look {
  proved require neighbors.size + elsewhere.size < max_rivals

  search_for_room(start, parts, parent, neighbors, elsewhere)
    else set_apart(start, [parent] + neighbors + elsewhere)
}

// This is none if the plate is to stay as it grew.
pub fn last_resort_for_plate(birds: [Bird], elsewhere: [Bird]) -> List<Bird>? {
  proved require birds.size <= badges.size and every i, bird in birds { bird.number == i + 1 }

  looks = birds.map(bird => bird.look)
  if birds.any(bird => bird.is_locked) or looks.all(look => stands_out(look, looks)) { return none }
  badged_apart(birds, elsewhere)
}

// Tries every look that differs from `start` only in these parts, and those most like it first.
fn search_for_room(
  start: Look,
  parts: [Part],
  parent: Look,
  neighbors: [Look],
  elsewhere: [Look],
) -> Look? {
  claim match result {
    some(found) =>
      varies_only_in(parts, start, found) and fits_in(found, parent, neighbors, elsewhere)
    none => every look: Look {
      not (varies_only_in(parts, start, look) and fits_in(look, parent, neighbors, elsewhere))
    }
  }

  rivals = [parent] + neighbors + elsewhere
  variations(start, parts)
    .sorted_by(look => look.differences(start).size)
    .first_where(look => not is_crowded(look, rivals) and not would_catch(look, neighbors))
}

fn variations(start: Look, parts: [Part]) -> List<Look> {
  claim every look: Look { result.has(look) == varies_only_in(parts, start, look) }

  var looks: List<Look> = [start]
  for i, part in parts {
    invariant every look: Look { looks.has(look) == varies_only_in(parts[..i], start, look) }

    looks = in_every_form(looks, part)
    prove every look: Look {
      if varies_only_in(parts[..i + 1], start, look) { looks.has(look) }
    } by {
      prove varies_only_in(parts[..i], start, having(look, start.feature(part)))
      prove varies_only_in([part], having(look, start.feature(part)), look)
    }
  }

  looks
}

fn in_every_form(looks: [Look], part: Part) -> List<Look> {
  claim every look: Look {
    result.has(look) == any other in looks { varies_only_in([part], other, look) }
  }

  prove every look: Look { part.forms().has(look.feature(part)) }
  prove every form in part.forms() { form.part() == part }
  prove every look: Look {
    every other in looks {
      if varies_only_in([part], other, look) { having(other, look.feature(part)) == look }
    }
  }

  looks.flat_map(look => part.forms().map(form => having(look, form)))
}

fn having(take look: Look, feature: Feature) -> Look {
  claim every part: Part {
    result.feature(part) == if part == feature.part() { feature } else { (old look).feature(part) }
  }

  look.gain(feature)
  look
}

// This changes only the unsettled parts. counting_looks.stet shows that those always leave room.
fn set_apart(look: Look, rivals: [Look]) -> Look {
  proved require rivals.size <= max_rivals
  claim every rival in rivals { differ_twice(result, rival) }
  claim varies_only_in(unsettled, look, result)
  claim terminates
  claim never panics

  proof some_look_is_free(look, rivals)
  variations(look, unsettled).first_where(it => not is_crowded(it, rivals))
    else panic("every look is crowded")
}

// With other plates in the world, their birds may be in the way.
fn badged_apart(birds: [Bird], elsewhere: [Bird]) -> List<Bird>? {
  proved require birds.size <= badges.size and every i, bird in birds { bird.number == i + 1 }
  claim result is not none or not elsewhere.is_empty()
  claim if result is some(marked) {
    identical(marked, with_badges(birds))
      and have_new_looks(marked, elsewhere)
      and keeps_family_rules(birds, marked, elsewhere)
  }

  (marked, rivals) = (with_badges(birds), elsewhere.map(bird => bird.look))
  if marked.any(bird => is_crowded(bird.look, rivals)) { return none }
  marked
}

fn with_badges(birds: [Bird]) -> List<Bird> {
  proved require birds.size <= badges.size and every i, bird in birds { bird.number == i + 1 }
  claim result.size == birds.size
  claim every i, bird in birds { result[i] == Bird { ..bird, look: result[i].look } }
  claim every habitat: Habitat {
    every i, bird in birds {
      if is_at_home(bird, habitat) { is_at_home(result[i], habitat) }
    }
  }

  claim all_look_different(result)
  claim keeps_family_rules(birds, result, [])
  claim every a in result {
    every b in result { a.number == b.number or differ_twice(a.look, b.look) }
  }

  claim none_caught(looks_of(result))

  marked = birds.map(bird => Bird { ..bird, look: badged(bird.look, bird.number - 1) })

  // Nobody is caught, since each bird's badge is a feature that all the others lack.
  prove every i, bird in marked {
    every j, other in marked {
      other.look.has(bird.look.feature(badges[i].part())) == (i == j)
    }
  }

  marked
}

// The breast and the legs make a second difference between badges of the same part.
fn badged(look: Look, position: Int) -> Look {
  proved require 0 <= position < badges.size
  claim every i, badge in badges { result.has(badge) == (i == position) }

  (breast, leg_color) = (Breast.all[position % 4], LegColor.all[position / 4])
  var marked = Look { ..look, plumage: :sandy, crest: :bare, throat: :plain, breast, leg_color }
  marked.gain(badges[position])
  marked
}
