// A record is a set of named text fields.

// A field that's missing is the same as one that's empty, and both are called blank.
pub type Record = Map<Text, Text>

pub fn value_of(record: Record, field: Str) -> Str {
  claim if record.has(field) { result == record[field] } else { result.size == 0 }

  record.get(field) else ""
}

// Returns the fields whose values differ, each once. That's the editing it takes to turn one record
// into the other.
pub fn differences(a: Record, b: Record) -> List<Text> {
  claim result.is_empty() == are_alike(a, b)

  var fields = List<Text>()
  for field, value in a {
    invariant fields.is_empty() or not are_alike(a, b)
    invariant every name, text in a {
      _rest.has(name) or text == value_of(b, name) or not fields.is_empty()
    }

    if value != value_of(b, field) { fields.push(field) }
  }

  for field, value in b {
    invariant fields.is_empty() or not are_alike(a, b)
    invariant every name, text in b {
      _rest.has(name) or a.has(name) or text == "" or not fields.is_empty()
    }

    if not a.has(field) and value != "" { fields.push(field) }
  }

  fields
}

pub spec fn are_alike(a: Record, b: Record) -> Bool {
  every field: Text { value_of(a, field) == value_of(b, field) }
}
