// Puts text from records into a sentence. It comes from outside, so it mustn't be able to start a
// new line or hide part of a rule.

import unicode

// Returns the value in quotes, with escapes for the characters that a reader couldn't see.
pub fn quoted(value: Str) -> Text {
  // An accent is drawn on what comes before it, which mustn't be the opening quote or an escape.
  var out = "\"", can_take_accent = false
  for letter in unicode.graphemes(value) {
    // A letter and a separate accent look just like the accented letter, but don't match it.
    is_disguised = not letter.is_ascii() and unicode.nfc(letter) != letter
    for c in letter.chars {
      is_spelled_out = is_hidden(c)
        or (is_disguised and c.utf8_size() > 1)
        or (is_accent(c) and not can_take_accent)

      if c is '"' | '\\' { out.add("\\") }
      if is_spelled_out { out.add("\\u\{{Int(c).hex(4)}}") } else { out.push_char(c) }
      can_take_accent = not is_spelled_out
    }
  }

  out + "\""
}

fn is_hidden(c: Char) -> Bool {
  not unicode.is_printable(c) or unicode.is_default_ignorable(c) or drawn_blank.has(c)
}

// No property in Unicode picks these out. They're the blank braille pattern, the stand-in for an
// object, two blank hieroglyphs, the Khitan filler and the null notehead.
const drawn_blank: List<Char> = [
  '\u{2800}', '\u{fffc}', '\u{13441}', '\u{13442}', '\u{16fe4}', '\u{1d159}',
]

fn is_accent(c: Char) -> Bool {
  unicode.category(c) is :nonspacing_mark | :spacing_mark | :enclosing_mark
}

const plain_bytes = ascii_set_where(c => c.is_letter() or c.is_digit() or c is '_' | '-' | '.')

// Returns a field's name or a record's id, in quotes unless it's one plain word.
pub fn named(name: Str) -> Text {
  if name != "" and name.bytes.all(b => plain_bytes.has(b)) { name } else { quoted(name) }
}
