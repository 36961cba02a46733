// What someone may call a bird, in place of its made-up English name.
import unicode

pub const max_name_length = 30

// A letter with its accents counts as one character, and so does a flag.
pub type GivenName = Text
  where it == tidy(it) and 1 <= unicode.grapheme_count(it) <= max_name_length

pub fn tidy(typed: Str) -> Text { unicode.words(typed).join(" ") }

pub fn read_alike(a: Str, b: Str) -> Bool {
  claim result == (seen(a) == seen(b))

  as_seen(a) == as_seen(b)
}

pub fn shows(name: Str) -> Bool {
  claim result == not seen(name).is_empty()

  not as_seen(name).is_empty()
}

fn as_seen(name: Str) -> List<Text> {
  claim result == seen(name)

  pieces = name.split(' ').list()
  var words = List<Text>()
  for i, piece in pieces {
    invariant words == name.parts(' ')[..i].flat_map(it => seen_in(it))

    if is_plain(piece) { words.push(piece) } else { words.append(words_in(piece) else []) }
  }

  words
}

// Most words are plain, and a world has thousands of pairs of them to compare.
pub fn is_plain(word: [u8]) -> Bool { not word.is_empty() and word.all(byte => byte is '!'..='~') }

// The words that a reader sees in a name. A proof's text can be longer than any real one.
pub spec fn seen(name: [u8]) -> [List<u8>] {
  opaque

  name.parts(' ').flat_map(piece => seen_in(piece))
}

spec fn seen_in(piece: [u8]) -> List<List<u8>> {
  if piece.size > Size.max_items() or not is_utf8(piece) { return [] }
  if is_plain(piece) { [piece] } else { words_in(piece) else [] }
}

// An accent can be encoded in two ways, and pasted text can hold characters that don't show. This
// is none if that's all there is.
fn words_in(piece: Str) -> List<Text>? {
  var visible = ""
  for glyph in piece.chars {
    if not is_invisible(glyph) {
      visible.push_char(if glyph == blank_braille { ' ' } else { glyph })
    }
  }

  if visible.is_empty() { return none }
  unicode.words(unicode.nfc(visible)).map(word => "{word}")
}

const blank_braille: Char = '\u{2800}'

// Unicode's list leaves out the marks for annotations and embedded objects, which aren't drawn.
fn is_invisible(glyph: Char) -> Bool {
  unicode.is_default_ignorable(glyph) or glyph is '\u{fff9}'..='\u{fffc}'
}
