// Text in an SVG doesn't wrap, so a long line of the saved picture is set smaller. There's no font
// to measure, so its width is estimated in ems, and in one of two ways.
//
// A title has the whole picture to itself and seldom shrinks, so a rough estimate by characters
// will do. A bird's name has a narrow column, where that would shrink ordinary names and still let
// the widest alphabets spill. So it has a closer estimate, by letters. The two give different sizes
// for the same words, so using either for both would change her pictures.
import unicode

// This is a whole number.
pub fn title_size(title: Str, usual: F64, room: F64) -> F64 {
  var ems = 0.0
  for glyph in title.chars { ems += rough_ems(glyph) }
  min(usual, (room / ems).floor())
}

// This is in steps of a tenth.
pub fn name_size(line: Str, usual: F64, room: F64) -> F64 {
  var ems = 0.0
  for letter in unicode.graphemes(line) { ems += close_ems(letter) }
  min(usual, (10.0 * room / ems).floor() / 10.0)
}

// Fonts differ, so this errs on the wide side.
fn rough_ems(glyph: Char) -> F64 {
  if glyph is ' ' | 'a'..='l' | 'n'..='v' | 'x'..='z' { return 0.6 }
  if unicode.char_width(glyph) == 2 { 1.25 } else { 1.0 }
}

// A letter includes its accents, and a joined emoji is one letter.
fn close_ems(letter: Str) -> F64 {
  if " fijlt'-.,/".contains(letter) { return 0.4 }
  if `0123456789"`.contains(letter) { return 0.65 }
  var ems = 0.0
  for glyph in letter.chars {
    if unicode.char_width(glyph) == 2 {
      return if unicode.is_letter(glyph) { 1.0 } else { 1.25 }
    }

    if unicode.char_width(glyph) > 0 { ems += rough_ems(glyph) * breadth(unicode.script(glyph)) }
  }

  ems
}

// How much wider than a W the widest letters of an alphabet are.
table breadth(script: unicode.Script) -> F64 {
  :cyrillic or :arabic or :georgian or :ethiopic or :canadian_aboriginal => 1.15
  :tamil or :malayalam or :sinhala or :kannada or :telugu or :khmer => 2.0
  :myanmar or :javanese or :balinese or :cuneiform => 2.0
  else => 1.0
}
