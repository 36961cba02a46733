import ./look { Part }

expect question(:tail(:forked)) == "Does it have a forked tail?"
expect labels([:face(:mask), :leg_color(:red)]) == "black mask, red legs"
expect compare_note([]) is none
expect compare_note([6]) == "Compare no. 6."
expect compare_note([4, 6]) == "Compare nos. 4 and 6."
expect compare_note([4, 6, 11]) == "Compare nos. 4, 6 and 11."

test "no two features are called the same" {
  all = Part.all.flat_map(part => part.forms()).map(feature => words(feature))
  expect Set.of(all.map(each => "{each.label}")).size == all.size
  expect Set.of(all.map(each => "{each.phrase}")).size == all.size
  expect Set.of(all.map(each => "{each.epithet}")).size == all.size
  expect Set.of(all.map(each => "{each.latin}")).size == all.size
}
