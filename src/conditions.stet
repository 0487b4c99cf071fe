// The questions that a rule can ask about a record.

import json { Json }
import ./records { Record, value_of }
import ./wording { named, quoted }

// Text is compared exactly, since case and spacing are among the things that clerks fix.
pub type Test =
  | equals(Text)
  | same_as(Text)  // Names another field. Two blank fields don't count as the same.
  | has_word(Text)
  | starts_with(Text)
  | contains(Text)
  | all_digits
  | has_digit
  | has_no_digit  // A blank field doesn't pass this.
  | filled

pub data Condition { field: Text, test: Test }
pub Condition is Json

pub fn Condition.holds(self, record: Record) -> Bool {
  claim result == @is_true_of(record)

  value = value_of(record, @field)
  match @test {
    :equals(text) => value == text
    :same_as(other) => value != "" and value == value_of(record, other)
    :has_word(word) => has_word(value, word)
    :starts_with(prefix) => value.starts_with(prefix)
    :contains(text) => value.contains(text)
    :all_digits => value != "" and value.bytes.all(b => b.is_digit())
    :has_digit => value.bytes.any(b => b.is_digit())
    :has_no_digit => value != "" and not value.bytes.any(b => b.is_digit())
    :filled => value != ""
  }
}

fn has_word(value: Str, word: Str) -> Bool {
  claim result == any at in 0..value.size { is_word_at(value, word, at) }

  if word == "" or not value.contains(word) { return false }

  // This splits bytes, and doesn't call words_of, since the prover can't see inside split_in.
  proof parts_are_words(value, word)
  value.bytes.split_where(b => word_breaks.has(b)).has(word.bytes)
}

pub const word_breaks = ascii_set_where(c => not c.is_letter() and not c.is_digit())

// Words are separated by any ASCII character other than a letter or a digit.
pub fn words_of(value: Str) -> List<Str> { value.split_in(word_breaks).filter(word => word != "") }

// What each test means, byte by byte, as a definition for claims.
pub spec fn Condition.is_true_of(self, record: Record) -> Bool {
  value = value_of(record, @field)
  match @test {
    :equals(text) => value == text
    :same_as(other) => value.size > 0 and value == value_of(record, other)
    :has_word(word) => any at in 0..value.size { is_word_at(value, word, at) }
    :starts_with(prefix) => appears_at(value, prefix, 0)
    :contains(text) => any at in 0..=value.size { appears_at(value, text, at) }
    :all_digits => value.size > 0 and every b in value.bytes { '0' <= b <= '9' }
    :has_digit => any b in value.bytes { '0' <= b <= '9' }
    :has_no_digit => value.size > 0 and every b in value.bytes { b < '0' or b > '9' }
    :filled => value.size > 0
  }
}

// The word is there, with no break in it, and with a break or an end of the value on each side.
spec fn is_word_at(value: [u8], word: [u8], at: Int) -> Bool {
  end = at + word.size
  word.size > 0
    and appears_at(value, word, at)
    and every b in word { not is_break(b) }
    and (at == 0 or is_break(value[at - 1]))
    and (end == value.size or is_break(value[end]))
}

spec fn is_break(b: u8) -> Bool { b < 128 and b is not '0'..='9' | 'A'..='Z' | 'a'..='z' }

// The first part is the word at the start, and the others are those after the first break.
proof fn parts_are_words(value: [u8], word: [u8]) {
  decreases value.size
  require word.size > 0

  claim value.split_where(b => is_break(b)).has(word)
    == any at in 0..value.size { is_word_at(value, word, at) }

  if value.find_where(b => is_break(b)) is some(end) {
    rest = value[end + 1..]
    parts_are_words(rest, word)
    prove value.split_where(b => is_break(b)) == [value[..end]] + rest.split_where(b => is_break(b))
  }
}

Condition is Shown {
  fn text(self) -> Text {
    phrase = match @test {
      :equals(text) => if text == "" { "is blank" } else { "is {quoted(text)}" }
      :same_as(other) => "is the same as {named(other)}"
      :has_word(word) => "has the word {quoted(word)}"
      :starts_with(prefix) => "starts with {quoted(prefix)}"
      :contains(text) => "contains {quoted(text)}"
      :all_digits => "is all digits"
      :has_digit => "has a digit"
      :has_no_digit => "is text with no digit"
      :filled => "isn't blank"
    }

    "{named(@field)} {phrase}"
  }
}
