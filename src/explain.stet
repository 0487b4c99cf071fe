// Works out which reworks would have made one edit. It guesses a few steps from where the values
// differ, and runs each to find out, so a long text takes time in proportion to its size.

import unicode
import ./conditions { word_breaks, words_of }
import ./reworks { Rework, Step, is_removable, is_word }

// Returns each step that turns one value into the other, and each pair that does if neither of its
// halves would.
pub fn reworks_between(before: Str, after: Str) -> List<Rework> {
  if before == "" or after == "" or before == after { return [] }
  singles = steps_between(before, after)
  var found = singles.map(step => Rework { first: step })
  for first in first_halves(before, after) {
    if singles.has(first) { continue }
    halfway = first.run(before)
    if halfway == before { continue }
    for then in steps_between(halfway, after) {
      if singles.has(then) { continue }
      if first.goes_before(then) {
        found.push_unique(Rework { first, then })
      } else if first is :remove(_) and then is :remove(_) {
        found.push_unique(Rework { first: then, then: first })
      }
    }
  }

  found
}

fn steps_between(before: Str, after: Str) -> List<Step> {
  at = before.common_prefix(after).size
  var guesses = List<Step>()
  if after.bytes.all(b => b.is_digit()) { guesses.push(:keep_digits) }
  if before[at..].chars.first() is some(lost) {
    if lost == ' ' { guesses.push(:tidy_spaces) }
    if is_removable(lost) { guesses.push(:remove(lost)) }
    if after[at..].chars.first() is some(gained) and caseless(gained) == caseless(lost) {
      guesses.extend([:upper_case, :lower_case, :capitalize])
    }
  }

  if replacement(word_around(before, at), word_around(after, at)) is some(step) {
    guesses.push(step)
  }

  guesses.filter(step => step.run(before) == after)
}

// Returns the steps that might leave just one more to do.
fn first_halves(before: Str, after: Str) -> List<Step> {
  var guesses: List<Step> = [:tidy_spaces, :upper_case, :lower_case, :capitalize]
  if is_word(after) { guesses.push(:keep_digits) }
  for c in removal_guesses(before, after) {
    if is_removable(c) and not after.contains("{c}") { guesses.push(:remove(c)) }
  }

  if first_replacement(before, after) is some(step) { guesses.push(step) }
  guesses
}

// A text can have hundreds of characters from outside ASCII, so the only ones tried are those at
// the first and last differences that aren't of case.
fn removal_guesses(before: Str, after: Str) -> List<Char> {
  var guesses = List<Char>()
  for b in before.bytes {
    if word_breaks.has(b) { guesses.push_unique(Char(b)) }
  }

  if before.is_ascii() { return guesses }
  (had, has) = (before.char_list(), after.char_list())
  if first_lost(had, has) is some(c) { guesses.push_unique(c) }
  if first_lost(had.reversed(), has.reversed()) is some(c) { guesses.push_unique(c) }
  guesses
}

fn first_lost(before: [Char], after: [Char]) -> Char? {
  for at, c in before {
    if at == after.size or caseless(c) != caseless(after[at]) { return c }
  }

  none
}

// Two replacements run in the order of the words that they take out.
fn first_replacement(before: Str, after: Str) -> Step? {
  (had, has) = (words_of(before), words_of(after))
  if had.size != has.size { return none }
  var first: Size? = none
  for at, word in had {
    if word != has[at] and not (first is some(least) and had[least] <= word) { first = at }
  }

  replacement(had[try first], has[try first])
}

fn replacement(word: Str, by: Str) -> Step? {
  if is_word(word) and is_word(by) { :replace_word(word, by) } else { none }
}

// Returns the word that has this position in it or at its end, or "" if none does.
fn word_around(value: Str, at: Size) -> Str {
  start = value.bytes[..at].find_last_where(b => word_breaks.has(b)).map(gap => gap + 1) else 0
  value[start..].cut_in(word_breaks).0
}

// Case folding wouldn't do, since it tells "ı" from the "I" that it becomes.
fn caseless(c: Char) -> Char { unicode.lower_char(unicode.upper_char(c)) }
