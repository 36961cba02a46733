import ../testing/specimens { birds_like }

test "one bird needs no question" {
  birds = birds_like([Look {}])
  expect build(birds) == :answer(birds[0])
}

test "an even split of a small feature beats an uneven split of a striking one" {
  birds = birds_like([
    Look { plumage: :pink, leg_color: :red },
    Look { leg_color: :red },
    Look { crest: :fan },
    Look {},
  ])

  red_legged = Key.question(:plumage(:sandy), :answer(birds[1]), :answer(birds[0]))
  dark_legged = Key.question(:crest(:fan), :answer(birds[2]), :answer(birds[3]))
  expect build(birds) == :question(:leg_color(:red), red_legged, dark_legged)
}

test "the lack of an ornament is asked about only if that's the most even" {
  crests = [Look { crest: :fan }, Look { crest: :curl }, Look { face: :mask }, Look {}]
  expect most_even_feature(birds_like(crests)) == :crest(:bare)

  masks = [Look { crest: :fan, face: :mask }, Look { crest: :curl }, Look { face: :mask }, Look {}]
  expect most_even_feature(birds_like(masks)) == :face(:mask)
}

test "of two equally even questions, the one about a shape beats the one about a color" {
  birds = birds_like([Look { plumage: :pink, crest: :fan }, Look {}])
  expect most_even_feature(birds) == :crest(:fan)
}
