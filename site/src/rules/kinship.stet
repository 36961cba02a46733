// What it means for birds to be one family. `birds` are on one plate, and `elsewhere` on others.
import ./bird { Bird, looks_of }
import ./elbow_room { differ_twice, differences_are_mutual }
import ./look { Look }

// A world is one family if its birds obey all three.
pub spec type FamilyRule = descent | nouns | epithets

pub spec fn obeys(rule: FamilyRule, birds: [Bird], elsewhere: [Bird]) -> Bool {
  all = birds + elsewhere
  match rule {
    // Any two birds fit on one family tree, and differ in two features or more. One that lives on
    // several plates is listed for each.
    :descent => every a in all {
      every b in all {
        share_forebears(a, b) and (a.look == b.look or differ_twice(a.look, b.look))
      }
    }
    // A genus has one noun.
    :nouns => every a in all {
      every b in all { a.niche != b.niche or a.name.noun == b.name.noun }
    }
    // No two birds on a plate have the same epithet.
    :epithets => every a in birds {
      every b in birds { a.number == b.number or a.name.epithet != b.name.epithet }
    }
  }
}

// Birds of one guild have the same first forebear, and birds of one genus the same second.
pub spec fn share_forebears(a: Bird, b: Bird) -> Bool {
  (a.niche.guild != b.niche.guild or a.guild_forebear == b.guild_forebear)
    and (a.niche != b.niche or a.genus_forebear == b.genus_forebear)
}

// A change to a plate breaks no rule that its birds obeyed. That's said of each rule by itself,
// since a save opens even if it breaks some of them.
pub spec fn keeps_family_rules(before: [Bird], after: [Bird], elsewhere: [Bird]) -> Bool {
  every rule: FamilyRule {
    if obeys(rule, before, elsewhere) { obeys(rule, after, elsewhere) }
  }
}

// Each bird that has just grown has two differences from every other in the world. This takes
// nothing for granted about the others.
pub spec fn have_new_looks(birds: [Bird], elsewhere: [Bird]) -> Bool {
  every a in birds {
    a.is_locked
      or ((every b in birds { a.number == b.number or differ_twice(a.look, b.look) })
        and every b in elsewhere { differ_twice(a.look, b.look) })
  }
}

pub proof fn welcomes(newcomer: Bird, living: [Bird], elsewhere: [Bird]) {
  require every other in living + elsewhere { differ_twice(newcomer.look, other.look) }
  claim if have_new_looks(living, elsewhere) { have_new_looks(living + [newcomer], elsewhere) }
  claim if obeys(:descent, living, elsewhere)
      and every other in living + elsewhere { share_forebears(newcomer, other) } {
    obeys(:descent, living + [newcomer], elsewhere)
  }

  differences_are_mutual()
}

pub proof fn holds_for_fewer(birds: [Bird], fewer: [Bird], elsewhere: [Bird]) {
  require every bird in fewer { birds.has(bird) }
  claim if have_new_looks(birds, elsewhere) { have_new_looks(fewer, elsewhere) }
  claim keeps_family_rules(birds, fewer, elsewhere)
  claim every look: Look { not looks_of(fewer).has(look) or looks_of(birds).has(look) }
}
