// Proves that a whole world of rivals can't crowd every look, or hold every spare epithet.
import ./bird { Bird, Name, english_of, is_called, latin_of }
import ./elbow_room { differ_twice, max_rivals, unsettled, varies_only_in }
import ./given_name { is_plain, seen }
import ./look { Breast, Crest, LegColor, Look, Plumage, Throat }
import ./names { holds }

// Numbers the looks by their unsettled parts.
spec fn serial(look: Look) -> Int {
  Int(look.plumage)
    + 6 * Int(look.crest)
    + 30 * Int(look.throat)
    + 120 * Int(look.breast)
    + 480 * Int(look.leg_color)
}

spec fn with_serial(look: Look, number: Int) -> Look {
  opaque

  require 0 <= number < 1440
  claim serial(result) == number and varies_only_in(unsettled, look, result)

  Look {
    ..look,
    plumage: Plumage.all[number % 6],
    crest: Crest.all[number / 6 % 5],
    throat: Throat.all[number / 6 / 5 % 4],
    breast: Breast.all[number / 6 / 5 / 4 % 4],
    leg_color: LegColor.all[number / 6 / 5 / 4 / 4],
  }
}

spec fn serials_near(rival: Look) -> [Int] {
  opaque

  claim result.size == 18
  claim every look: Look { differ_twice(look, rival) or result.has(serial(look)) }

  own = serial(rival)
  [own]
    + other_forms(own, Int(rival.plumage), 6, 1)
    + other_forms(own, Int(rival.crest), 5, 6)
    + other_forms(own, Int(rival.throat), 4, 30)
    + other_forms(own, Int(rival.breast), 4, 120)
    + other_forms(own, Int(rival.leg_color), 3, 480)
}

spec fn other_forms(own: Int, form: Int, count: Int, weight: Int) -> [Int] {
  opaque

  require 0 <= form < count
  claim result.size == count - 1
  claim every other in 0..count {
    other == form
      or result[if other < form { other } else { other - 1 }] == own + (other - form) * weight
  }

  claim every other in 0..count { other == form or result.has(own + (other - form) * weight) }

  (range_list(0, form) + range_list(form + 1, count)).map(other => own + (other - form) * weight)
}

spec fn crowded_serials(rivals: [Look]) -> [Int] {
  claim result.size == 18 * rivals.size
  claim every look: Look {
    every rival in rivals { differ_twice(look, rival) or result.has(serial(look)) }
  }

  if rivals.is_empty() { [] } else { serials_near(rivals[0]) + crowded_serials(rivals[1..]) }
}

pub proof fn some_look_is_free(start: Look, rivals: [Look]) {
  require rivals.size <= max_rivals
  claim any look: Look {
    varies_only_in(unsettled, start, look) and every rival in rivals { differ_twice(look, rival) }
  }

  (all, crowded) = (range_list(0, 1440), crowded_serials(rivals))
  if all.first_where(it => not crowded.has(it)) is some(free) {
    look = with_serial(start, free)
    prove every rival in rivals { differ_twice(look, rival) }
  } else {
    pigeonhole(all, it => it, crowded)
  }
}

pub proof fn some_spare_is_free(spares: [(Text, Text)], noun: Text, genus: Text, birds: [Bird]) {
  require spares.all_distinct(it => it.0) and spares.all_distinct(it => it.1)
  require every it in spares { is_plain(it.0) and is_plain(it.1) }
  require 4 * birds.size < spares.size
  claim any spare in spares { not is_held(spare, noun, genus, birds) }

  few_are_held(spares, noun, genus, birds)
}

spec fn is_held(spare: (Text, Text), noun: Text, genus: Text, birds: [Bird]) -> Bool {
  any bird in birds {
    holds(bird, Name { epithet: spare.0, noun, genus, species: spare.1 })
  }
}

proof fn few_are_held(spares: [(Text, Text)], noun: Text, genus: Text, birds: [Bird]) {
  require spares.all_distinct(it => it.0) and spares.all_distinct(it => it.1)
  require every it in spares { is_plain(it.0) and is_plain(it.1) }
  claim spares.count(it => is_held(it, noun, genus, birds)) <= 4 * birds.size

  if birds.is_empty() { return }
  (bird, name, rest) = (birds[0], birds[0].name, birds[1..])
  few_are_held(spares, noun, genus, rest)
  spares_read_differently(spares, noun, genus)
  prove spares.count(it => name.epithet == it.0) <= 1
  prove spares.count(it => seen(english_of(name)) == seen("{it.0} {noun}")) <= 1
  prove spares.count(it => seen(latin_of(name)) == seen("{genus} {it.1}")) <= 1
  prove spares.count(it => is_called(bird, "{it.0} {noun}")) <= 1
  counts_cover(
    spares,
    it => is_held(it, noun, genus, birds),
    it => is_held(it, noun, genus, rest),
    it => name.epithet == it.0,
    it => seen(english_of(name)) == seen("{it.0} {noun}"),
    it => seen(latin_of(name)) == seen("{genus} {it.1}"),
    it => is_called(bird, "{it.0} {noun}"),
  )
}

proof fn spares_read_differently(spares: [(Text, Text)], noun: Text, genus: Text) {
  require spares.all_distinct(it => it.0) and spares.all_distinct(it => it.1)
  require every it in spares { is_plain(it.0) and is_plain(it.1) }
  claim spares.all_distinct(it => seen("{it.0} {noun}"))
  claim spares.all_distinct(it => seen("{genus} {it.1}"))
}

proof fn counts_cover<T: Exact>(
  items: [T],
  whole: fn(T) -> Bool,
  a: fn(T) -> Bool,
  b: fn(T) -> Bool,
  c: fn(T) -> Bool,
  d: fn(T) -> Bool,
  e: fn(T) -> Bool,
) {
  require every it in items { not whole(it) or a(it) or b(it) or c(it) or d(it) or e(it) }
  claim items.count(whole)
    <= items.count(a) + items.count(b) + items.count(c) + items.count(d) + items.count(e)

  if not items.is_empty() { counts_cover(items[1..], whole, a, b, c, d, e) }
}
