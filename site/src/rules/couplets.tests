import ../testing/specimens { birds_like }

test "the questions after a yes are numbered before those after a no" {
  birds = birds_like([
    Look { bill: :spoon, face: :mask },
    Look { bill: :spoon },
    Look { bill: :flat, crest: :fan },
    Look { bill: :flat },
  ])

  expect key_to(birds) == [
    Couplet { feature: :bill(:spoon), yes: :couplet(1), no: :couplet(2) },
    Couplet { feature: :face(:mask), yes: :bird(birds[0]), no: :bird(birds[1]) },
    Couplet { feature: :crest(:fan), yes: :bird(birds[2]), no: :bird(birds[3]) },
  ]
}
