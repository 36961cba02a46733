// What someone may call a bird, in place of its made-up English name.
import unicode

pub const max_name_length = 30

// A letter with its accents counts as one character, and so does a flag.
pub type GivenName = Text
  where it == tidy(it) and 1 <= unicode.grapheme_count(it) <= max_name_length

pub fn tidy(typed: Str) -> Text { unicode.words(typed).join(" ") }
