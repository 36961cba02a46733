// Proves that a whole world of birds can't block every spare epithet. One bird blocks four at
// most: one by its own epithet, and one each by its English, Latin and given names.
import ./bird { Bird, Name, blocks_on_its_plate, english_of, given_name_reads_like, latin_of }
import ./given_name { is_plain, seen }

pub proof fn some_spare_is_free(spares: [(Text, Text)], noun: Text, genus: Text, birds: [Bird]) {
  require spares.all_distinct(it => it.0) and spares.all_distinct(it => it.1)
  require every it in spares { is_plain(it.0) and is_plain(it.1) }
  require 4 * birds.size < spares.size
  claim any spare in spares { not is_blocked(spare, noun, genus, birds) }

  few_are_blocked(spares, noun, genus, birds)
}

spec fn is_blocked(spare: (Text, Text), noun: Text, genus: Text, birds: [Bird]) -> Bool {
  any bird in birds {
    blocks_on_its_plate(bird, Name { epithet: spare.0, noun, genus, species: spare.1 })
  }
}

proof fn few_are_blocked(spares: [(Text, Text)], noun: Text, genus: Text, birds: [Bird]) {
  require spares.all_distinct(it => it.0) and spares.all_distinct(it => it.1)
  require every it in spares { is_plain(it.0) and is_plain(it.1) }
  claim spares.count(it => is_blocked(it, noun, genus, birds)) <= 4 * birds.size

  if birds.is_empty() { return }
  (bird, name, rest) = (birds[0], birds[0].name, birds[1..])
  few_are_blocked(spares, noun, genus, rest)
  spares_read_differently(spares, noun, genus)
  prove spares.count(it => name.epithet == it.0) <= 1
  prove spares.count(it => seen(english_of(name)) == seen("{it.0} {noun}")) <= 1
  prove spares.count(it => seen(latin_of(name)) == seen("{genus} {it.1}")) <= 1
  prove spares.count(it => given_name_reads_like(bird, "{it.0} {noun}")) <= 1
  counts_cover(
    spares,
    it => is_blocked(it, noun, genus, birds),
    it => is_blocked(it, noun, genus, rest),
    it => name.epithet == it.0,
    it => seen(english_of(name)) == seen("{it.0} {noun}"),
    it => seen(latin_of(name)) == seen("{genus} {it.1}"),
    it => given_name_reads_like(bird, "{it.0} {noun}"),
  )
}

proof fn spares_read_differently(spares: [(Text, Text)], noun: Text, genus: Text) {
  require spares.all_distinct(it => it.0) and spares.all_distinct(it => it.1)
  require every it in spares { is_plain(it.0) and is_plain(it.1) }
  claim spares.all_distinct(it => seen("{it.0} {noun}"))
  claim spares.all_distinct(it => seen("{genus} {it.1}"))
}

proof fn counts_cover<T: Exact>(
  items: [T],
  whole: fn(T) -> Bool,
  a: fn(T) -> Bool,
  b: fn(T) -> Bool,
  c: fn(T) -> Bool,
  d: fn(T) -> Bool,
  e: fn(T) -> Bool,
) {
  require every it in items { not whole(it) or a(it) or b(it) or c(it) or d(it) or e(it) }
  claim items.count(whole)
    <= items.count(a) + items.count(b) + items.count(c) + items.count(d) + items.count(e)

  if not items.is_empty() { counts_cover(items[1..], whole, a, b, c, d, e) }
}
