import ../testing/specimens { birds_like }

test "a striking feature gets no pointer if the lookalike has it too" {
  look = Look { crest: :fan, leg_color: :red }
  birds = birds_like([look, Look { bill: :spoon }, Look { crest: :fan }])
  expect nearest_lookalike(look, birds).number == 3
  expect field_marks(look, birds) == [:leg_color(:red)]
}

test "of two birds with one difference each, the subtler is the nearer" {
  birds = birds_like([Look {}, Look { plumage: :pink }, Look { leg_color: :red }])
  expect nearest_lookalike(Look {}, birds).number == 3
  expect field_marks(Look {}, birds) == [:leg_color(:dark)]
}

test "a mark that a runner-up shares is dropped, if that leaves one" {
  look = Look { crest: :fan, face: :mask, tail: :forked }
  birds = birds_like([look, Look { tail: :forked }, Look { face: :mask }])
  expect nearest_lookalike(look, birds).number == 2
  expect field_marks(look, birds) == [:crest(:fan)]
}

test "if no feature rules out a runner-up too, the pointers are for the nearest alone" {
  look = Look { tail: :forked, crest: :fan, wing: :barred, face: :mask }
  birds =
    birds_like([look, Look { crest: :fan, face: :mask }, Look { tail: :forked, wing: :barred }])
  expect nearest_lookalike(look, birds).number == 3
  expect field_marks(look, birds) == [:crest(:fan), :face(:mask)]
}

test "the one mark that rules out a runner-up isn't crowded out by three that don't" {
  look = Look { wing: :barred, breast: :banded, face: :mask }
  birds = birds_like([
    look,
    Look { leg_color: :red },
    Look { ..look, plumage: :pink, tail: :forked, crest: :fan, leg_color: :red },
    Look { ..look, plumage: :blue, tail: :forked, crest: :fan, throat: :black },
  ])

  expect nearest_lookalike(look, birds).number == 2
  expect field_marks(look, birds) == [:wing(:barred), :breast(:banded), :leg_color(:dark)]
}

test "of many differences, the pointers take ornaments before plain parts" {
  look = Look { wing: :barred, face: :mask, leg_color: :red }
  birds = birds_like([look, Look { crest: :fan }])
  expect field_marks(look, birds) == [:wing(:barred), :face(:mask), :leg_color(:red)]
}

test "fewer differences are always nearer" (look: Look, a: Look, b: Look) {
  if look.differences(a).size < look.differences(b).size {
    expect distance(look, a) < distance(look, b)
  }
}
