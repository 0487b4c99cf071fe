import ./helpers { equals, lookup, record }

test "a rule is tried whichever of its conditions asks for a value, and on a missing field" {
  rules = [
    lookup("a", "1", "2"),
    lookup("b", "1", "2"),
    Rule { when: [equals("missing", ""), equals("b", "5")], action: :clear("b") },
    lookup("missing", "", "3"),
    lookup("c", "7", "8"),
  ]

  expect Sieve(rules).firings(rules, record("a=1|b=5|c=6")) == [true, false, true, true, false]
}
