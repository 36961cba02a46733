expect tidy("  Plum  Thief  ") == "Plum Thief"
expect tidy("\u{a0}Plum\t\u{3000} Thief\n") == "Plum Thief"
expect tidy("   ") == ""

test "a name has up to thirty characters, however many bytes each one takes" {
  letter = each("W", "Ж", "島", "e\u{301}", "कि", "🇮🇸", "🐦\u{200d}⬛")
  expect GivenName.of(letter.repeat(30)) is not none and GivenName.of(letter.repeat(31)) is none
}

test "once it's tidied, only its length can keep a text from being a name" (
  parts: [(Char, u8); 8],
) {
  typed = parts.map(((glyph, spaces)) => "{glyph}{" ".repeat(spaces % 3)}").join("")
  expect (GivenName.of(tidy(typed)) is none) == unicode.trim(typed).is_empty()
}

expect read_alike("Söhne", "So\u{308}hne") and read_alike("Mud Piper", "Mud \u{200b} Pi\u{ad}per")
expect not read_alike("Söhne", "Sohne") and not read_alike("Mud Piper", "Mud piper")
