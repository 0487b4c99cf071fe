// A record is a set of named text fields.

// A field that's missing is the same as one that's empty, and both are called blank.
pub type Record = Map<Text, Text>

pub fn value_of(record: Record, field: Str) -> Str { record.get(field) else "" }

// Returns the fields whose values differ, each once. That's the editing it takes to turn one record
// into the other.
pub fn differences(a: Record, b: Record) -> List<Text> {
  var fields = List<Text>()
  for field, value in a {
    if value != value_of(b, field) { fields.push(field) }
  }

  for field, value in b {
    if not a.has(field) and value != "" { fields.push(field) }
  }

  fields
}
