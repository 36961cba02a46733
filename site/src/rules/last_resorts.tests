import ../testing/specimens { birds_like }

test "there's room even when a world of rivals has taken the first looks" {
  gleaner = Look { tail: :cocked, wing: :flash }
  var rivals = List<Look>()
  for _ in 0..=72 {
    look = set_apart(gleaner, rivals)
    expect look.tail == :cocked and look.wing == :flash
    expect rivals.all(rival => look.differences(rival).size >= 2)
    rivals.push(look)
  }
}

test "the search changes as little as it can, and only the parts that it's given" {
  caught = Look { tail: :forked, crest: :fan, wing: :barred, face: :mask }
  neighbors = [Look { crest: :fan, face: :mask }, Look { tail: :forked, wing: :barred }]
  expect search_for_room(caught, [:throat, :leg_color], Look {}, neighbors, [])
    == Look { ..caught, throat: :scarlet }
  expect search_for_room(caught, [], Look {}, neighbors, []) is none

  elsewhere = [Look { ..caught, throat: :scarlet }]
  expect search_for_room(caught, [:throat, :leg_color], Look {}, neighbors, elsewhere)
    == Look { ..caught, leg_color: :red }
}

test "with badges, each bird has a feature that no other has" (looks: [Look; 12]) {
  birds = with_badges(birds_like(looks))
  for bird in birds {
    expect bird.look.features().any(feature => birds.count(other => other.look.has(feature)) == 1)
  }
}

test "a plate gets badges only if a bird is caught, none is locked, and they crowd nobody" {
  caught = Look { tail: :forked, crest: :fan, wing: :barred, face: :mask }
  var birds =
    birds_like([caught, Look { crest: :fan, face: :mask }, Look { tail: :forked, wing: :barred }])
  expect last_resort_for_plate(birds, []) == with_badges(birds)
  expect last_resort_for_plate(birds[..2], []) is none
  expect last_resort_for_plate(birds, with_badges(birds)[..1]) is none
  birds[2].is_locked = true
  expect last_resort_for_plate(birds, []) is none
}
