import ./helpers { record }

test "a missing field is blank" {
  expect value_of(record("city=Leeds"), "city") == "Leeds"
  expect value_of(record("city=Leeds"), "fax") == ""
  expect differences(record("city=Leeds|fax="), record("note=|city=Leeds")).is_empty()
}

test "differences are changed, dropped and added values" {
  expect differences(record("a=1|b=2|c=3"), record("a=1|b=9|d=4")) == ["b", "c", "d"]
}

test "case and spaces are differences, since clerks fix those too" {
  expect differences(record("a=gb|b= "), record("a=GB|b=")) == ["a", "b"]
}
