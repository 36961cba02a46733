// Proves that a whole world of rivals can't crowd every look. The five unsettled parts make 1,440
// looks, and 72 rivals crowd at most 18 each, which is 1,296.
import ./elbow_room { differ_twice, max_rivals, unsettled, varies_only_in }
import ./look { Breast, Crest, LegColor, Look, Plumage, Throat }

// How many forms each unsettled part has: 6, 5, 4, 4 and 3.
const plumages = Plumage.all.size
const crests = Crest.all.size
const throats = Throat.all.size
const breasts = Breast.all.size
const leg_colors = LegColor.all.size

// A look's serial has a digit for each of those parts. These are what the digits after the first
// are worth.
const crest_weight = plumages
const throat_weight = crest_weight * crests
const breast_weight = throat_weight * throats
const leg_color_weight = breast_weight * breasts
const serial_count = leg_color_weight * leg_colors

// A rival crowds its own look, and each that has another form of just one part.
const crowded_by_one =
  1 + (plumages - 1) + (crests - 1) + (throats - 1) + (breasts - 1) + (leg_colors - 1)

spec fn serial(look: Look) -> Int {
  Int(look.plumage)
    + crest_weight * Int(look.crest)
    + throat_weight * Int(look.throat)
    + breast_weight * Int(look.breast)
    + leg_color_weight * Int(look.leg_color)
}

spec fn with_serial(look: Look, number: Int) -> Look {
  opaque

  require 0 <= number < serial_count
  claim serial(result) == number and varies_only_in(unsettled, look, result)

  Look {
    ..look,
    plumage: Plumage.all[number % plumages],
    crest: Crest.all[number / plumages % crests],
    throat: Throat.all[number / plumages / crests % throats],
    breast: Breast.all[number / plumages / crests / throats % breasts],
    leg_color: LegColor.all[number / plumages / crests / throats / breasts],
  }
}

spec fn serials_near(rival: Look) -> [Int] {
  opaque

  claim result.size == crowded_by_one
  claim every look: Look { differ_twice(look, rival) or result.has(serial(look)) }

  own = serial(rival)
  [own]
    + other_forms(own, Int(rival.plumage), plumages, 1)
    + other_forms(own, Int(rival.crest), crests, crest_weight)
    + other_forms(own, Int(rival.throat), throats, throat_weight)
    + other_forms(own, Int(rival.breast), breasts, breast_weight)
    + other_forms(own, Int(rival.leg_color), leg_colors, leg_color_weight)
}

spec fn other_forms(own: Int, form: Int, count: Int, weight: Int) -> [Int] {
  opaque

  require 0 <= form < count
  claim result.size == count - 1
  claim every other in 0..count {
    other == form
      or result[if other < form { other } else { other - 1 }] == own + (other - form) * weight
  }

  claim every other in 0..count { other == form or result.has(own + (other - form) * weight) }

  (range_list(0, form) + range_list(form + 1, count)).map(other => own + (other - form) * weight)
}

spec fn crowded_serials(rivals: [Look]) -> [Int] {
  claim result.size == crowded_by_one * rivals.size
  claim every look: Look {
    every rival in rivals { differ_twice(look, rival) or result.has(serial(look)) }
  }

  if rivals.is_empty() { [] } else { serials_near(rivals[0]) + crowded_serials(rivals[1..]) }
}

pub proof fn some_look_is_free(start: Look, rivals: [Look]) {
  require rivals.size <= max_rivals
  claim any look: Look {
    varies_only_in(unsettled, start, look) and every rival in rivals { differ_twice(look, rival) }
  }

  (all, crowded) = (range_list(0, serial_count), crowded_serials(rivals))
  if all.first_where(it => not crowded.has(it)) is some(free) {
    look = with_serial(start, free)
    prove every rival in rivals { differ_twice(look, rival) }
  } else {
    pigeonhole(all, it => it, crowded)
  }
}
