import ./helpers { equals, lookup, record }

test "each kind of action is carried out, and other fields are left alone" {
  rules = [
    lookup("country", "UK", "GB"),
    Rule { when: [], action: :clear("fax") },
    Rule { when: [], action: :swap("phone", "email") },
  ]

  expect apply(rules, record("country=UK|fax=1|phone=a@b|name=Ann"))
    == record("country=GB|fax=|phone=|email=a@b|name=Ann")
}

test "a rule needs all of its conditions, and not its exception" {
  rule = Rule {
    when: [equals("a", "1"), equals("b", "1")],
    action: :clear("a"),
    unless: equals("c", "1"),
  }

  expect rule.would_change(record("a=1|b=1|c=0"))
  expect not rule.would_change(record("a=1|b=0|c=0"))
  expect not rule.would_change(record("a=1|b=1|c=1"))
}

test "the first rule to change a field keeps it" {
  swap = Rule { when: [], action: :swap("b", "a") }
  expect apply([lookup("a", "1", "2"), lookup("a", "1", "3"), swap], record("a=1|b=5"))
    == record("a=2|b=5")
  expect apply([swap, lookup("a", "1", "2")], record("a=1|b=5")) == record("a=5|b=1")
}

test "a rule that changes nothing doesn't block a later one" {
  expect firings([lookup("a", "1", "1"), lookup("a", "1", "2")], record("a=1")) == [false, true]
}

test "conditions read the record as it arrived" {
  rules = [
    lookup("a", "1", "2"),
    Rule { when: [equals("a", "2")], action: :clear("b") },
    Rule { when: [equals("a", "1")], action: :clear("c") },
  ]

  expect apply(rules, record("a=1|b=5|c=5")) == record("a=2|b=5|c=")
}

test "rules read as sentences" {
  expect "{lookup("country", "UK", "GB")}" == `When country is "UK", set country to "GB".`
  expect Rule { when: [], action: :swap("a", "b") }.text() == "Always swap a with b."

  rule = Rule {
    when: [equals("a", "1"), equals("b", "")],
    action: :clear("a"),
    unless: equals("c", "2"),
  }

  expect "{rule}" == `When a is "1" and b is blank, clear a, unless c is "2".`
}

test "a fill copies its source as it arrived, into a blank field only" {
  rules = [lookup("b", "1", "2"), Rule { when: [], action: :fill("a", "b") }]
  expect rules[1].text() == "Always fill in a from b."
  expect apply(rules, record("b=1")) == record("b=2|a=1")
  expect apply(rules, record("b=5|a=")) == record("b=5|a=5")
  expect apply(rules, record("b=5|a= ")) == record("b=5|a= ")
}

test "a fill from a blank field is skipped, and a later rule may have the field" {
  rules = [Rule { when: [], action: :fill("a", "b") }, lookup("a", "", "none")]
  expect apply(rules[..1], record("c=1")) == record("c=1")
  expect apply(rules, record("c=1")) == record("c=1|a=none")
}

test "rules are the same whatever the order of their conditions, or of a swap's fields" {
  (x, y) = (equals("x", "1"), equals("y", "2"))
  rule = Rule { when: [x, y], action: :swap("a", "b"), unless: equals("z", "3") }
  other = each(
    rule,
    Rule { ..rule, when: [y, x] },
    Rule { ..rule, when: [y, x, y] },
    Rule { ..rule, action: :swap("b", "a") },
  )

  expect rule.is_same_as(other) and other.is_same_as(rule)
}

test "any other difference makes another rule" {
  (x, y, z) = (equals("x", "1"), equals("y", "2"), equals("z", "3"))
  rule = Rule { when: [x, y], action: :swap("a", "b"), unless: z }
  other = each(
    Rule { ..rule, when: [] },
    Rule { ..rule, when: [x, x] },
    Rule { ..rule, when: [x, y, z] },
    Rule { ..rule, when: [x, z], unless: y },
    Rule { ..rule, unless: none },
    Rule { ..rule, unless: equals("z", "4") },
    Rule { ..rule, action: :swap("b", "c") },
    Rule { ..rule, action: :swap("c", "a") },
    Rule { ..rule, action: :fill("b", "a") },
  )

  expect not rule.is_same_as(other) and not other.is_same_as(rule)
}

test "a fill has a direction" {
  rule = Rule { when: [], action: :fill("a", "b") }
  expect not rule.is_same_as(Rule { when: [], action: :fill("b", "a") })
}
