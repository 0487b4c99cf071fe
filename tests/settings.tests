// Tries each setting at its edge, both at its default and at values that generated offices lack.

import fixrules { Entry, Record, Settings }
import ./model { Case, Fate, Row }
import ./offices { cutoff }

// The records are all alike, so the only rule to be had gets the fixed ones right, and the approved
// ones wrong.
fn history_with(fixed: Size, approved: Size) -> List<Entry> {
  fates = List.filled(fixed, Fate.written(:a, :ex)) + List.filled(approved, Fate.approved)
  row = Row { a: :one, b: :blank, c: :blank }
  model.history_of(fates.map(fate => Case { row, fate, day: 0 }))
}

// Clerks clear the note only if all of the flags are set, so a rule needs a condition for each.
// Their values differ, or "is the same as" would ask about two at once.
fn history_needing(conditions: Size) -> List<Entry> {
  var all_set = Record()
  all_set["note"] = "old"
  for flag in 0..conditions { all_set["flag{flag}"] = "yes{flag}" }

  var cleared = copy all_set
  cleared["note"] = ""

  at = model.moment_of(0)
  var entries: List<Entry> = [Entry { id: "", record: all_set, status: :corrected(at, cleared) }]
  for flag in 0..conditions {
    var record = copy all_set
    record["flag{flag}"] = "no"
    entries.push(Entry { id: "", record, status: :approved(at) })
  }

  entries.flat_map(entry => List.filled(5, entry))
}

expect Settings {}
  == Settings { min_support: 5, min_accuracy: 0.95, max_conditions: 2, tests_for_luck: true }

test "by default, a rule needs five successes" {
  expect fixrules.learn(history_with(5, 0), cutoff).proposals.size == 1
  expect fixrules.learn(history_with(4, 0), cutoff).proposals.is_empty()
}

test "by default, a rule has to be right 95 times in 100" {
  expect fixrules.learn(history_with(950, 50), cutoff).proposals.size == 1
  expect fixrules.learn(history_with(949, 50), cutoff).proposals.is_empty()
}

test "by default, a rule has at most two conditions" {
  expect fixrules.learn(history_needing(2), cutoff).proposals.size == 1
  expect fixrules.learn(history_needing(3), cutoff).proposals.is_empty()
}

test "the minimum support is exact, whatever its size" {
  support = each(1, 21, 300)
  settings = Settings { min_support: support }
  expect fixrules.learn(history_with(support, 0), cutoff, settings).proposals.size == 1
  expect fixrules.learn(history_with(support - 1, 0), cutoff, settings).proposals.is_empty()
}

test "the minimum accuracy is exact, to its last digit" {
  history = history_with(9999, 1)
  expect fixrules.learn(history, cutoff, Settings { min_accuracy: 0.9999 }).proposals.size == 1
  expect fixrules.learn(history, cutoff, Settings { min_accuracy: 1 }).proposals.is_empty()
}

test "a rule can have as many conditions as are allowed, and no more" {
  length = each(1..=6)
  settings = Settings { max_conditions: length }
  rules = fixrules.learn(history_needing(length), cutoff, settings).rules()
  expect rules.map(rule => rule.when.size) == [length]
  expect fixrules.learn(history_needing(length + 1), cutoff, settings).proposals.is_empty()
}

test "the largest minimum support is met by nothing" {
  settings = Settings { min_support: Int.max_value(), max_conditions: Int.max_value() }
  expect fixrules.learn(history_with(30, 0), cutoff, settings).proposals.is_empty()
}
