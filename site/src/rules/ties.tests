const middle = Look { tail: :forked, crest: :fan, wing: :barred, face: :mask }
const same_head = Look { crest: :fan, face: :mask }
const same_body = Look { tail: :forked, wing: :barred }

test "whichever of three birds comes last makes the catch" {
  expect would_catch(middle, [same_head, same_body])
  expect would_catch(same_head, [middle, same_body])
  expect not would_catch(middle, [same_head]) and not would_catch(middle, [])
}

test "a bird that's one part farther off doesn't tie" {
  expect not would_catch(Look { ..same_head, leg_color: :red }, [middle, same_body])
}

test "a newcomer isn't blamed for a bird that was caught before it came" {
  newcomer = Look { ..middle, bill: :cone, neck: :long }
  expect not would_catch(newcomer, [middle, same_head, same_body])
}
