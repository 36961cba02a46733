expect contrasts(Look { tail: :forked, face: :mask }, Look { face: :spectacles })
  == ["forked tail, not square tail", "black mask, not eye ring"]

expect voice(Look {}) != voice(Look { face: :mask })
