// The questions that a rule can ask about a record.

import json { Json }
import ./records { Record, value_of }
import ./wording { named, quoted }

// Text is compared exactly, since case and spacing are among the things that clerks fix.
pub type Test =
  | equals(Text)
  | same_as(Text)  // Names another field. Two blank fields don't count as the same.
  | has_word(Text)
  | starts_with(Text)
  | contains(Text)
  | all_digits
  | has_digit
  | has_no_digit  // A blank field doesn't pass this.
  | filled

pub data Condition { field: Text, test: Test }
pub Condition is Json

pub fn Condition.holds(self, record: Record) -> Bool {
  value = value_of(record, @field)
  match @test {
    :equals(text) => value == text
    :same_as(other) => value != "" and value == value_of(record, other)
    :has_word(word) => value.contains(word) and words_of(value).has(word)
    :starts_with(prefix) => value.starts_with(prefix)
    :contains(text) => value.contains(text)
    :all_digits => value != "" and value.bytes.all(b => b.is_digit())
    :has_digit => value.bytes.any(b => b.is_digit())
    :has_no_digit => value != "" and not value.bytes.any(b => b.is_digit())
    :filled => value != ""
  }
}

const word_breaks = ascii_set_where(c => not c.is_letter() and not c.is_digit())

// Words are separated by any ASCII character other than a letter or a digit.
pub fn words_of(value: Str) -> List<Str> { value.split_in(word_breaks).filter(word => word != "") }

Condition is Shown {
  fn text(self) -> Text {
    phrase = match @test {
      :equals(text) => if text == "" { "is blank" } else { "is {quoted(text)}" }
      :same_as(other) => "is the same as {named(other)}"
      :has_word(word) => "has the word {quoted(word)}"
      :starts_with(prefix) => "starts with {quoted(prefix)}"
      :contains(text) => "contains {quoted(text)}"
      :all_digits => "is all digits"
      :has_digit => "has a digit"
      :has_no_digit => "is text with no digit"
      :filled => "isn't blank"
    }

    "{named(@field)} {phrase}"
  }
}
