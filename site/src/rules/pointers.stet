// Finds each bird's nearest lookalike, and the features that tell the two apart.
import ./bird { Bird, looks_of }
import ./look { Feature, Look, Part, parts_unlike }
import ./ties { is_among_nearest, is_caught }

// Fewer differences make a nearer lookalike. A tie goes to the bird that matches in the more
// eye-catching part, so two birds are equally near only if they differ in the very same parts.
fn distance(a: Look, b: Look) -> (Int, List<Bool>) {
  claim result.0 == parts_unlike(a, b)

  differs = Part.all.map(part => a.feature(part) != b.feature(part))
  (differs.count(it => it), differs)
}

spec fn is_nearest(candidate: Bird, look: Look, birds: [Bird]) -> Bool {
  candidate.look != look and every other in birds {
    other.look == look or distance(look, candidate.look) <= distance(look, other.look)
  }
}

// The nearest lookalike, and the runners-up that have just as few differences.
spec fn lookalikes(look: Look, birds: [Bird]) -> [Bird] {
  birds.filter(bird => has_fewest_differences(bird, look, birds))
}

spec fn has_fewest_differences(candidate: Bird, look: Look, birds: [Bird]) -> Bool {
  candidate.look != look and every other in birds {
    other.look == look or parts_unlike(look, candidate.look) <= parts_unlike(look, other.look)
  }
}

// At the most eye-catching part in which just one of the two matches the look, that one is `a`.
spec fn matches_sooner(look: Look, a: Look, b: Look) -> Bool {
  part =
    Part.all.first_where(it => a.has(look.feature(it)) != b.has(look.feature(it))) else return false
  a.has(look.feature(part))
}

pub fn nearest_lookalike(look: Look, birds: [Bird]) -> Bird {
  require any other in birds { other.look != look }
  claim birds.has(result) and is_nearest(result, look, birds)

  // This doesn't rest on `distance`: nobody who counts features will find a closer match.
  claim every other in birds {
    other.look == look or parts_unlike(look, result.look) <= parts_unlike(look, other.look)
  }

  // A runner-up can't be the one that matches in the most eye-catching part that settles it.
  claim every other in birds {
    if parts_unlike(look, other.look) == parts_unlike(look, result.look) {
      not matches_sooner(look, other.look, result.look)
    }
  }

  others = birds.filter(other => other.look != look)
  others.min_by(other => distance(look, other.look)) else panic("there's no other bird")
}

// The features of this look that its nearest lookalike lacks.
pub fn telling_features(look: Look, birds: [Bird]) -> List<Feature> {
  require any other in birds { other.look != look }

  look.differences(nearest_lookalike(look, birds).look)
}

pub proof fn goes_by_looks_alone(look: Look, a: [Bird], b: [Bird]) {
  require identical(looks_of(a), looks_of(b))
  require (any other in a { other.look != look }) and any other in b { other.look != look }
  claim identical(telling_features(look, a), telling_features(look, b))

  (in_a, in_b) = (nearest_lookalike(look, a).look, nearest_lookalike(look, b).look)
  prove looks_of(b).has(in_a) and looks_of(a).has(in_b)
  prove distance(look, in_a) <= distance(look, in_b)
    and distance(look, in_b) <= distance(look, in_a)
  prove distance(look, in_a) == distance(look, in_b)
  prove every part: Part { in_a.has(look.feature(part)) == in_b.has(look.feature(part)) } by {
    ties_share_the_same_features(look, in_a, in_b, look.feature(part))
  }

  proof filter_same(
    Part.all,
    part => not in_a.has(look.feature(part)),
    part => not in_b.has(look.feature(part)),
  )
}

// The features to point at, on the bird that looks like this.
pub fn field_marks(look: Look, birds: [Bird]) -> List<Feature> {
  require any other in birds { other.look != look }
  claim terminates
  claim never panics
  claim 1 <= result.size <= 3
  claim every mark in result { look.has(mark) }

  // This covers every bird that ties for nearest, and not just the one that the page names.
  claim every other in birds {
    if is_nearest(other, look, birds) {
      every mark in result { not other.look.has(mark) }
    }
  }

  // If any feature rules out the runners-up along with the lookalike, then every pointer does.
  claim every feature: Feature {
    if look.has(feature) and all_lack(lookalikes(look, birds), feature) {
      every mark in result { all_lack(lookalikes(look, birds), mark) }
    }
  }

  // Even if none does, no other three pointers would leave fewer runners-up to be taken for it.
  spec allowed = look.differences(nearest_lookalike(look, birds).look)
  claim beats_any_three(result, allowed, lookalikes(look, birds))

  (lookalike, closest) = (nearest_lookalike(look, birds).look, closest_to(look, birds))
  differences = look.differences(lookalike)
  candidates = most_telling(differences, closest)
    .sorted_by(mark => (mark.is_plain(), birds.count(bird => bird.look.has(mark))))
  marks = best_three(candidates, closest)
  prove all_lack(closest, marks[0]) or every mark in differences { candidates.has(mark) }
  prove if all_lack(closest, marks[0]) { mistakable(closest, marks) == 0 }
  prove every other in birds {
    every mark in marks {
      not is_nearest(other, look, birds) or not other.look.has(mark)
    }
  } by {
    ties_share_the_same_features(look, lookalike, other.look, mark)
  }

  marks
}

// The equally near birds that share any of this one's pointers, in the order of the plate.
pub fn birds_to_compare(look: Look, birds: [Bird]) -> List<Bird> {
  require any other in birds { other.look != look }
  claim terminates
  claim never panics
  claim identical(
    result[..],
    lookalikes(look, birds)
      .filter(other => any mark in field_marks(look, birds) { other.look.has(mark) }),
  )

  // A pointer never marks what an equally near bird shares, unless that bird is named.
  claim every other in birds {
    if has_fewest_differences(other, look, birds) and not result.has(other) {
      every mark in field_marks(look, birds) { not other.look.has(mark) }
    }
  }

  claim result.is_empty() == not is_caught(look, looks_of(birds))

  marks = field_marks(look, birds)
  proof caught_by_lookalikes(look, birds)
  prove if all_lack(lookalikes(look, birds), marks[0]) { not is_caught(look, looks_of(birds)) }
  closest_to(look, birds).filter(other => marks.any(mark => other.look.has(mark)))
}

proof fn caught_by_lookalikes(look: Look, birds: [Bird]) {
  claim is_caught(look, looks_of(birds))
    == every part: Part { not all_lack(lookalikes(look, birds), look.feature(part)) }

  prove every bird in birds {
    has_fewest_differences(bird, look, birds) == is_among_nearest(bird.look, look, looks_of(birds))
  }
}

proof fn ties_share_the_same_features(look: Look, a: Look, b: Look, feature: Feature) {
  claim if distance(look, a) == distance(look, b) and look.has(feature) {
    a.has(feature) == b.has(feature)
  }
}

fn closest_to(look: Look, birds: [Bird]) -> List<Bird> {
  require any other in birds { other.look != look }
  claim identical(result[..], lookalikes(look, birds))

  fewest = distance(look, nearest_lookalike(look, birds).look).0
  birds.filter(bird => bird.look != look and distance(look, bird.look).0 == fewest)
}

// If some marks rule out all of the closest birds, the rest would only mislead.
fn most_telling(marks: [Feature], closest: [Bird]) -> List<Feature> {
  claim result.is_empty() == marks.is_empty()
  claim every mark in result { marks.has(mark) }
  claim every telling in marks {
    if all_lack(closest, telling) {
      every mark in result { all_lack(closest, mark) }
    }
  }

  unshared = marks.filter(mark => all_lack(closest, mark))
  if unshared.is_empty() { marks } else { unshared }
}

fn all_lack(birds: [Bird], feature: Feature) -> Bool {
  claim result == every bird in birds { not bird.look.has(feature) }

  birds.all(bird => not bird.look.has(feature))
}

// These are the first three candidates, unless a later one rules out a bird that those would miss.
fn best_three(candidates: [Feature], closest: [Bird]) -> List<Feature> {
  claim result.size <= 3 and result.is_empty() == candidates.is_empty()
  claim every mark in result { candidates.has(mark) }
  claim beats_any_three(result, candidates, closest)

  first: List<Feature> = candidates[..min(3, candidates.size)]
  if candidates.size <= 3 or mistakable(closest, first) == 0 { return first }
  proof repeats_rule_out_nothing(candidates, closest)
  trios(candidates).min_by(marks => (mistakable(closest, marks), -marks.size))
    else panic("there are no candidates")
}

fn trios(marks: [Feature]) -> List<List<Feature>> {
  claim every three in result {
    1 <= three.size <= 3 and every mark in three { marks.has(mark) }
  }

  claim every a in marks {
    every b in marks {
      every c in marks { result.has(without_repeats(a, b, c)) }
    }
  }

  marks.flat_map(a => marks.flat_map(b => marks.map(c => without_repeats(a, b, c))))
}

fn without_repeats(a: Feature, b: Feature, c: Feature) -> List<Feature> {
  var marks: List<Feature> = [a]
  if b != a { marks.push(b) }
  if c != a and c != b { marks.push(c) }
  marks
}

// Counts the birds that have every one of these marks.
fn mistakable(birds: [Bird], marks: [Feature]) -> Int {
  claim result == birds.count(bird => every mark in marks { bird.look.has(mark) })

  birds.count(bird => marks.all(mark => bird.look.has(mark)))
}

spec fn beats_any_three(marks: [Feature], allowed: [Feature], birds: [Bird]) -> Bool {
  every a in allowed {
    every b in allowed {
      every c in allowed { mistakable(birds, marks) <= mistakable(birds, [a, b, c]) }
    }
  }
}

proof fn repeats_rule_out_nothing(marks: [Feature], birds: [Bird]) {
  claim every a in marks {
    every b in marks {
      every c in marks {
        mistakable(birds, without_repeats(a, b, c)) == mistakable(birds, [a, b, c])
      }
    }
  }
}
