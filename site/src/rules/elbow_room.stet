// Keeps a new species clear of the others, without leaving that to chance.
import ./look { Breast, Crest, LegColor, Look, Part, Throat, parts_unlike }

// A newcomer's rivals are its parent and the other eleven birds.
pub const max_rivals = 12

// No way of feeding settles these four parts, and each list has more pairs than there are rivals.
const crests_and_legs: List<(Crest, LegColor)> =
  Crest.all.flat_map(crest => LegColor.all.map(color => (crest, color)))

const throats_and_breasts: List<(Throat, Breast)> =
  Throat.all.flat_map(throat => Breast.all.map(breast => (throat, breast)))

pub spec fn differ_twice(a: Look, b: Look) -> Bool { parts_unlike(a, b) >= 2 }

pub fn is_crowded(look: Look, rivals: [Look]) -> Bool {
  claim result == any rival in rivals { not differ_twice(look, rival) }

  rivals.any(rival => look.differences(rival).size < 2)
}

// Takes a pair from each list that no rival has, which makes two differences from each of them.
pub fn set_apart(look: Look, rivals: [Look]) -> Look {
  proved require rivals.size <= max_rivals
  claim every rival in rivals { differ_twice(result, rival) }
  claim every part: Part {
    part is :crest | :leg_color | :throat | :breast or result.feature(part) == look.feature(part)
  }

  claim terminates
  claim never panics

  (crest, leg_color) = unused(crests_and_legs, rivals.map(it => (it.crest, it.leg_color)))
  (throat, breast) = unused(throats_and_breasts, rivals.map(it => (it.throat, it.breast)))
  Look { ..look, crest, leg_color, throat, breast }
}

fn unused<T: Equal + Copy>(choices: [T], used: [T]) -> T {
  proved require choices.all_distinct(it => it) and used.size < choices.size
  claim not used.has(result)

  prove any choice in choices { not used.has(choice) } by {
    if every choice in choices { used.has(choice) } { pigeonhole(choices, it => it, used) }
  }

  choices.first_where(choice => not used.has(choice)) else panic("every choice is used")
}
