import ../rules/look { Feature }

test "every feature that the key can ask about shows in the drawing" (
  look: Look,
  feature: Feature,
) {
  var changed = copy look
  changed.gain(feature)
  expect (portrait(changed) == portrait(look)) == look.has(feature)
}
