// Puts text from records into a sentence. It comes from outside, so it mustn't be able to start a
// new line or hide part of a rule.

import unicode

// Returns the value in quotes, with escapes for the characters that a reader couldn't see.
pub fn quoted(value: Str) -> Text {
  var out = "\""
  for letter in unicode.graphemes(value) {
    // A letter and a separate accent look just like the accented letter, but don't match it.
    is_disguised = not letter.is_ascii() and unicode.nfc(letter) != letter
    for c in letter.chars {
      if c is '"' | '\\' {
        out.add("\\{c}")
      } else if is_hidden(c) or (is_disguised and c.utf8_size() > 1) {
        out.add("\\u\{{Int(c).hex(4)}}")
      } else {
        out.push_char(c)
      }
    }
  }

  out + "\""
}

fn is_hidden(c: Char) -> Bool {
  not unicode.is_printable(c) or unicode.is_default_ignorable(c)
}

const plain_bytes = ascii_set_where(c => c.is_letter() or c.is_digit() or c is '_' | '-' | '.')

// Returns a field's name or a record's id, in quotes unless it's one plain word.
pub fn named(name: Str) -> Text {
  if name != "" and name.bytes.all(b => plain_bytes.has(b)) { name } else { quoted(name) }
}
