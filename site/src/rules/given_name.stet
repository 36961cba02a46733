// What someone may call a bird, in place of its made-up English name.
import unicode

pub const max_name_length = 30

// A letter with its accents counts as one character, and so does a flag.
pub type GivenName = Text
  where it == tidy(it) and 1 <= unicode.grapheme_count(it) <= max_name_length

pub fn tidy(typed: Str) -> Text { unicode.words(typed).join(" ") }

// An accent can be encoded in two ways, and pasted text can hold characters that don't show.
pub fn read_alike(a: Str, b: Str) -> Bool {
  claim a != b or result

  a == b or as_seen(a) == as_seen(b)
}

fn as_seen(name: Str) -> Text {
  var visible = ""
  for glyph in name.chars {
    if not unicode.is_default_ignorable(glyph) { visible.push_char(glyph) }
  }

  tidy(unicode.nfc(visible))
}
