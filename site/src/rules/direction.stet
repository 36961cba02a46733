// Which way a name runs. That goes by its first letter alone. A browser's own guess would also go
// by a flag, or by a mark that doesn't show.
import unicode

pub type Direction = ltr | rtl

pub fn direction_of(name: Str) -> Direction {
  first = name.char_list()
      .first_where(glyph => unicode.is_letter(glyph) and not unicode.is_default_ignorable(glyph))
    else return :ltr

  // Unicode keeps these blocks for alphabets that run from right to left.
  match u32(first) {
    0x590..=0x8ff | 0xfb1d..=0xfdff | 0xfe70..=0xfeff => :rtl
    0x10800..=0x10fff | 0x1e800..=0x1efff => :rtl
    else => :ltr
  }
}

// Pasted text can hold marks that would turn a name around, even to spell another's, or turn the
// words after it.
pub fn without_steering(name: Str) -> Text {
  var plain = ""
  for glyph in name.chars {
    match u32(glyph) {
      0x61c | 0x200e | 0x200f | 0x202a..=0x202e | 0x2066..=0x2069 => continue
      0x85 | 0x2029 => plain.push(' ')
      else => plain.push_char(glyph)
    }
  }

  plain
}
