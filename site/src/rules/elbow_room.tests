test "one difference is too few, and two are enough" {
  expect is_crowded(Look { crest: :fan }, [Look { bill: :cone, tail: :forked }, Look {}])
  expect not is_crowded(Look { crest: :fan, face: :mask }, [Look {}])
}
