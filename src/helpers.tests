import ./records { Record }

// Reads a record that's written as "city=Leeds|fax=".
pub fn record(text: Str) -> Record {
  var fields = Record()
  for pair in text.split('|') {
    (field, value) = pair.cut('=')
    fields[field] = value else panic("a field needs an =")
  }

  fields
}
