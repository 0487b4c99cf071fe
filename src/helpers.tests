import ./conditions { Condition }
import ./history { Entry }
import ./records { Record }
import ./rules { Rule }

// Reads a record that's written as "city=Leeds|fax=".
pub fn record(text: Str) -> Record {
  var fields = Record()
  for pair in text.split('|') {
    (field, value) = pair.cut('=')
    fields[field] = value else panic("a field needs an =")
  }

  fields
}

pub fn equals(field: Str, value: Str) -> Condition { Condition { field, test: :equals(value) } }

// Returns the rule that replaces one value of a field with another.
pub fn lookup(field: Str, from: Str, to: Str) -> Rule {
  Rule { when: [equals(field, from)], action: :replace(field, to) }
}

pub fn day(number: Int) -> Moment { Moment.epoch() + 24h * number }

// These two are reviewed on day 0.
pub fn approved(id: Str, fields: Str) -> Entry {
  Entry { id, record: record(fields), status: :approved(day(0)) }
}

pub fn corrected(id: Str, before: Str, after: Str) -> Entry {
  Entry { id, record: record(before), status: :corrected(day(0), record(after)) }
}
