test "the differences are the first look's own features, with the most eye-catching first" {
  showy = Look { face: :mask, bill: :spoon }
  expect showy.differences(Look {}) == [:bill(:spoon), :face(:mask)]
  expect Look {}.differences(showy) == [:bill(:fine), :face(:plain)]
}

test "every feature is one of its part's forms" (feature: Feature) {
  expect feature.part().forms().has(feature)
}

test "a look has exactly one form of each part" (look: Look, part: Part) {
  expect part.forms().count(form => look.has(form)) == 1
}
