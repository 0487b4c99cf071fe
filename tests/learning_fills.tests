// Learning to fill in a blank field from another.

import fixrules { Entry, Settings }
import /src/helpers { changed, unchanged }
import ./clerks { counted_rules, rules_from, unrelated_values }

test "a fill needs no condition, and the values that it leaves alone aren't its mistakes" {
  history = changed(10, "street=# High Street", "street=# High Street|ship_to=# High Street")
    + unchanged(10, "street=# High Street|ship_to=Depot")

  expect counted_rules(history) == [("Always fill in ship_to from street.", 10, 0)]
}

test "a fill has to leave the minimum support of different values" {
  often = changed(20, "a=1", "a=1|b=1")
  expect rules_from(often + changed(4, "a=#", "a=#|b=#")) == [`When a is "1", set b to "1".`]
  expect rules_from(often + changed(5, "a=#", "a=#|b=#")) == ["Always fill in b from a."]
}

test "a fill has to leave two different values, whatever the minimum support" {
  settings = Settings { min_support: 1 }
  expect rules_from(changed(1, "a=#", "a=#|b=#"), settings) == [`When b is blank, set b to "1".`]
  expect rules_from(changed(2, "a=#", "a=#|b=#"), settings) == ["Always fill in b from a."]
}

test "a fill may have a condition, or just an exception" {
  fills = changed(10, "a=#|by=web", "a=#|b=#|by=web")
  others = unchanged(10, "a=#|by=post")
  expect rules_from(fills + others) == [`When by is "web", fill in b from a.`]
  expect rules_from(fills + others + changed(10, "a=#|by=fax", "a=#|b=#|by=fax"), Settings {
    max_conditions: 1,
  }) == [`Always fill in b from a, unless by is "post".`]
}

test "variety is counted among the records that meet a rule's conditions" {
  history = changed(10, "a=1|by=web|n=#", "a=1|b=1|by=web|n=#")
    + changed(9, "a=#|by=post", "a=#|b=#|by=post")
    + unchanged(9, "a=#|by=post")

  expect rules_from(history) == [`When by is "web", set b to "1".`]
}

test "a value that's moved is a swap, and not a fill" {
  expect rules_from(changed(10, "a=#", "b=#")) == ["When b is blank, swap a with b."]
}

// Clerks fill b in the first `filled` of these, and approve the rest. No word or prefix picks out
// values of a.
fn sent(fields: Str, filled: Size, left: Size) -> List<Entry> {
  values = unrelated_values(filled + left)
  List.filled_by(values.size, n => {
    before = "{fields}|a={values[n]}"
    changed(1, before, if n < filled { "{before}|b={values[n]}" } else { before })[0]
  })
}

test "an exception that fails the test for luck can't pass with a condition that adds nothing" {
  // All that don't come by post are paid, and the paid ones just meet the minimum accuracy.
  history = sent("by=web|paid=yes", 40, 1)
    + sent("by=post|paid=yes", 100, 6)
    + sent("by=post|paid=no", 50, 4)
  expect rules_from(history).is_empty()
}

// All of a record's questions have the same digit. By web, clerks copy that into the answer. By
// post, they give every answer for every digit, so each question matches only as chance would.
fn survey(questions: Size) -> List<Entry> {
  var history = List<Entry>()
  for digit in 0..5 {
    asked = List.filled_by(questions, n => "q{n + 1}={digit}").join("|")
    history += changed(1, "{asked}|by=web", "{asked}|by=web|answer={digit}")
    for answer in 0..5 {
      history += changed(1, "{asked}|by=post", "{asked}|by=post|answer={answer}")
    }
  }

  history
}

test "a small fill is missed among over ten chance sources, unless the test for luck is off" {
  rule = `When by is "web", fill in answer from q1.`
  expect rules_from(survey(11)).is_empty()
  expect counted_rules(survey(11), Settings { tests_for_luck: false }) == [(rule, 5, 0)]
  expect counted_rules(survey(10)) == [(rule, 5, 0)]
}
