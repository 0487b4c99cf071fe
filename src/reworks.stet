// The ways to rework a value, whatever that value is.

import json { Json }
import unicode
import ./conditions { word_breaks }
import ./wording { named, quoted }

pub type Removable = Char where is_removable(it), "can't be an ASCII letter or digit"
pub type Word = Text where is_word(it), "must be one word"

pub fn is_removable(c: Char) -> Bool { c is not '0'..='9' | 'A'..='Z' | 'a'..='z' }
pub fn is_word(text: Str) -> Bool { text != "" and not text.bytes.any(b => word_breaks.has(b)) }

pub type Step =
  | tidy_spaces
  | remove(Removable)
  | keep_digits
  | upper_case
  | lower_case
  | capitalize
  | replace_word(word: Word, by: Word)

// The order in which steps are joined, and in which they win ties.
pub table place(step: Step) -> Int {
  :tidy_spaces        => 1
  :remove(_)          => 2
  :keep_digits        => 3
  :upper_case         => 4
  :lower_case         => 5
  :capitalize         => 6
  :replace_word(_, _) => 7
}

pub fn Step.goes_before(self, other: Step) -> Bool {
  match (self, other) {
    (:remove(a), :remove(b)) => a < b
    (:replace_word(a, _), :replace_word(b, _)) => a < b
    else => place(self) < place(other)
  }
}

// One step, or two that are joined.
pub data Rework { first: Step, then: Step? = none }
  where not (then is some(second) and not first.goes_before(second)), "has its steps out of order"

pub Rework is Json

// Returns each half of a pair as a rework of its own. A single step has none.
pub fn Rework.halves(self) -> List<Rework> {
  if @then is some(second) { [Rework { first: @first }, Rework { first: second }] } else { [] }
}

// Returns none if the rework is skipped, since it would change nothing or leave the value blank.
pub fn Rework.changed(self, value: Str) -> Text? {
  claim if result is some(text) { text.size > 0 and text != value }

  var text = @first.run(value)
  if @then is some(second) { text = second.run(text) }
  if text == "" or text == value { none } else { text }
}

pub fn Step.run(self, value: Str) -> Text {
  match self {
    :tidy_spaces => value.split(' ').filter(part => part != "").join(" ")
    :remove(c) => value.replace("{c}", "")
    :keep_digits => digits_in(value)
    :upper_case => with_each_char(value, c => unicode.upper_char(c))
    :lower_case => with_each_char(value, c => unicode.lower_char(c))
    :capitalize => capitalized(value)
    :replace_word(word, by) => with_word_replaced(value, word, by)
  }
}

fn digits_in(value: Str) -> Text {
  var out = ""
  for c in value.chars {
    if c is '0'..='9' { out.push_char(c) }
  }

  out
}

fn with_each_char(value: Str, change: fn(Char) -> Char) -> Text {
  var out = ""
  out.reserve(value.size)
  for c in value.chars { out.push_char(change(c)) }
  out
}

fn capitalized(value: Str) -> Text {
  var starts_word = true
  with_each_char(value, c => {
    changed = if starts_word { unicode.upper_char(c) } else { unicode.lower_char(c) }
    starts_word = c.utf8_size() == 1 and word_breaks.has(u8(Int(c)))
    changed
  })
}

fn with_word_replaced(value: Str, word: Str, by: Str) -> Text {
  if not value.contains(word) { return value }

  // Each part but the last is followed by a break of one byte.
  var out = "", at = 0
  for part in value.split_in(word_breaks) {
    out.add(if part == word { by } else { part })
    at += part.size + 1
    if at <= value.size { out.add(value[at - 1..at]) }
  }

  out
}

pub fn Rework.phrase(self, field: Str) -> Text {
  first = @first.phrase(named(field))
  if @then is some(second) { "{first} and then {second.phrase(named(field))}" } else { first }
}

fn Step.phrase(self, name: Str) -> Text {
  match self {
    :tidy_spaces => "tidy the spaces in {name}"
    :remove(c) => "remove {quoted("{c}")} from {name}"
    :keep_digits => "keep only the digits in {name}"
    :upper_case => "make {name} upper case"
    :lower_case => "make {name} lower case"
    :capitalize => "capitalize the words in {name}"
    :replace_word(word, by) => "replace the word {quoted(word)} with {quoted(by)} in {name}"
  }
}
