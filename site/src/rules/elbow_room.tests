test "one difference is too few, and two are enough" {
  expect is_crowded(Look { crest: :fan }, [Look { bill: :cone, tail: :forked }, Look {}])
  expect not is_crowded(Look { crest: :fan, face: :mask }, [Look {}])
}

test "there's room even when a world of rivals has taken the first looks" {
  gleaner = Look { tail: :cocked, wing: :flash }
  var rivals = List<Look>()
  for _ in 0..=72 {
    look = set_apart(gleaner, rivals)
    expect look.tail == :cocked and look.wing == :flash
    expect rivals.all(rival => look.differences(rival).size >= 2)
    rivals.push(look)
  }
}

test "the search changes as little as it can, and only the parts that it's given" {
  caught = Look { tail: :forked, crest: :fan, wing: :barred, face: :mask }
  neighbors = [Look { crest: :fan, face: :mask }, Look { tail: :forked, wing: :barred }]
  expect search_for_room(caught, [:throat, :leg_color], Look {}, neighbors, [])
    == Look { ..caught, throat: :scarlet }
  expect search_for_room(caught, [], Look {}, neighbors, []) is none

  elsewhere = [Look { ..caught, throat: :scarlet }]
  expect search_for_room(caught, [:throat, :leg_color], Look {}, neighbors, elsewhere)
    == Look { ..caught, leg_color: :red }
}
