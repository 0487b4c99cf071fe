// Puts text from records into a sentence. It comes from outside, so it mustn't be able to start a
// new line or hide part of a rule.

// Returns the value in quotes, with escapes for the characters that a reader couldn't see.
pub fn quoted(value: Str) -> Text {
  var out = "\""
  for c in value.chars {
    if c is '"' | '\\' {
      out.add("\\{c}")
    } else if c.is_unsafe_to_print() or (c.is_space() and c != ' ') {
      out.add("\\u\{{Int(c).hex(4)}}")
    } else {
      out.push_char(c)
    }
  }

  out + "\""
}

const plain_bytes = ascii_set_where(c => c.is_letter() or c.is_digit() or c is '_' | '-' | '.')

// Returns a field's name or a record's id, in quotes unless it's one plain word.
pub fn named(name: Str) -> Text {
  if name != "" and name.bytes.all(b => plain_bytes.has(b)) { name } else { quoted(name) }
}
