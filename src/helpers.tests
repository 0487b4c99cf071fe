// Builds records, rules and histories, for the tests here and in tests/. It uses only the data
// types that a caller has.

import ./conditions { Condition }
import ./history { Entry }
import ./records { Record }
import ./reworks { Rework, Step }
import ./rules { Action, Rule }

// Reads a record that's written as "city=Leeds|fax=".
pub fn record(text: Str) -> Record {
  var fields = Record()
  for pair in text.split('|') {
    (field, value) = pair.cut('=')
    fields[field] = value else panic("a field needs an =")
  }

  fields
}

pub fn equals(field: Str, value: Str) -> Condition { Condition { field, test: :equals(value) } }

// Returns the rule that replaces one value of a field with another.
pub fn lookup(field: Str, from: Str, to: Str) -> Rule {
  Rule { when: [equals(field, from)], action: :replace(field, to) }
}

pub fn always(take action: Action) -> Rule { Rule { when: [], action } }

pub fn rework(field: Str, take first: Step, take then: Step? = none) -> Action {
  :rework(field, Rework { first, then })
}

pub fn day(number: Int) -> Moment { Moment.epoch() + 24h * number }

// These two make one entry, which is reviewed on day 0.
pub fn approved(id: Str, fields: Str) -> Entry {
  Entry { id, record: record(fields), status: :approved(day(0)) }
}

pub fn corrected(id: Str, before: Str, after: Str) -> Entry {
  Entry { id, record: record(before), status: :corrected(day(0), record(after)) }
}

// These two make many, with a number from 1 to the count in place of each #.
pub fn changed(count: Size, before: Str, after: Str) -> List<Entry> {
  List.filled_by(count, n => {
    corrected("", before.replace("#", "{n + 1}"), after.replace("#", "{n + 1}"))
  })
}

pub fn unchanged(count: Size, fields: Str) -> List<Entry> { changed(count, fields, fields) }
