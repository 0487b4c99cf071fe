// A record is a set of named text fields.

// A field that's missing is the same as one that's empty, and both are called blank.
pub type Record = Map<Text, Text>

pub fn value_of(record: Record, field: Str) -> Str {
  claim if record.has(field) { result == record[field] } else { result.size == 0 }

  record.get(field) else ""
}

// Returns the fields whose values differ, each once. That's the editing it takes to turn one record
// into the other.
pub fn differences(a: Record, b: Record) -> List<Text> {
  claim result.is_empty() == are_alike(a, b)
  claim result.size == unlike_fields(a, b).size()

  var fields = List<Text>()
  spec var found = SpecSet<Text>()
  for field, value in a {
    invariant fields.size == found.size()
    invariant every name: Text {
      found.has(name) == (a.has(name) and not _rest.has(name) and unlike_fields(a, b).has(name))
    }

    if value != value_of(b, field) {
      fields.push(field)
      spec found = found.with_key(field)
    }
  }

  for field, value in b {
    invariant fields.size == found.size()
    invariant every name: Text {
      found.has(name) == ((a.has(name) or not _rest.has(name)) and unlike_fields(a, b).has(name))
    }

    if not a.has(field) and value != "" {
      fields.push(field)
      spec found = found.with_key(field)
    }
  }

  prove found == unlike_fields(a, b)
  fields
}

pub spec fn unlike_fields(a: Record, b: Record) -> SpecSet<Text> {
  claim every field: Text {
    result.has(field) == (value_of(a, field) != value_of(b, field))
  }

  claim result.is_empty() == are_alike(a, b)

  SpecSet.of(a.keys() + b.keys()).filter(field => value_of(a, field) != value_of(b, field))
}

pub spec fn are_alike(a: Record, b: Record) -> Bool {
  every field: Text { value_of(a, field) == value_of(b, field) }
}
