// Learning to rework values.

import fixrules { Entry, Settings }
import random
import ./clerks { approved, changed, counted_rules, numbered, reviewed, rules_from }
import ./offices { cutoff }

test "a few values fixed many times get a rule each, until there's enough variety" {
  states = ["ca", "fl", "ny", "tx"]
  history = states.flat_map(state => changed(10, "state={state}", "state={state.upper_ascii()}"))
  lookups =
    states.map(state => "When state is \"{state}\", set state to \"{state.upper_ascii()}\".")
  expect rules_from(history) == lookups

  fifth = changed(1, "state=wa", "state=WA")[0]
  expect counted_rules(history + [fifth]) == [("Always make state upper case.", 41, 0)]

  held_aside = Entry { ..fifth, status: :corrected(cutoff, numbered("state=WA", 0)) }
  expect rules_from(history + [held_aside]) == lookups
  expect rules_from(history + [Entry { ..fifth, status: :unreviewed }]) == lookups
}

test "a word is replaced, with an exception if it needs one" {
  history = changed(10, "street=# High St", "street=# High Street")
    + changed(10, "street=# Mill St", "street=# Mill Street")
    + approved(10, "street=# Station Road")

  rule = `Always replace the word "St" with "Street" in street`
  expect counted_rules(history) == [("{rule}.", 20, 0)]
  expect counted_rules(history + approved(6, "street=# St Albans"))
    == [("{rule}, unless street has the word \"Albans\".", 20, 0)]
}

fn postcodes(with_both_faults: Size) -> List<Entry> {
  changed(100, "postcode=ls# 1ab", "postcode=LS# 1AB")
    + changed(90, "postcode=LS# 1AB ", "postcode=LS# 1AB")
    + changed(with_both_faults, "postcode=ls# 1ab ", "postcode=LS# 1AB")
}

const postcode_rule = "Always tidy the spaces in postcode and then make postcode upper case."

test "two actions are joined if the minimum support of records need both" {
  expect counted_rules(postcodes(5)) == [(postcode_rule, 195, 0)]
  expect fixrules.learn(postcodes(5), cutoff).proposals[0].earlier.edits_saved == 195

  expect counted_rules(postcodes(4)) == [
    ("Always make postcode upper case.", 100, 4),
    ("Always tidy the spaces in postcode.", 90, 0),
  ]
  expect fixrules.learn(postcodes(4), cutoff).proposals.all(proposal => proposal.fallback is none)
}

test "removing a character wins a tie with keeping the digits, which never blanks a field" {
  dashed = changed(10, "phone=0113-496-#", "phone=0113496#")
  expect rules_from(dashed) == [`Always remove "-" from phone.`]

  history =
    dashed + changed(10, "phone=(0113) 497 #", "phone=0113497#") + changed(5, "phone=N/A", "phone=")
  expect counted_rules(history) == [
    ("Always keep only the digits in phone.", 20, 0),
    (`When phone is "N/A", clear phone.`, 5, 0),
  ]

  rules = fixrules.learn(history, cutoff).rules()
  expect fixrules.apply(rules, numbered("phone=ask Ann", 0))["phone"] == "ask Ann"
}

test "two removals are joined in code-point order" {
  history =
    changed(10, "amount=£#.50", "amount=#.50") + changed(10, "amount=£#,000.50", "amount=#000.50")
  expect counted_rules(history)
    == [(`Always remove "," from amount and then remove "£" from amount.`, 20, 0)]
}

test "two independent faults in 10,000 postcodes get one rule" {
  set_time_limit(120s)
  var rng = random.new(u32(each(1..=3))), history = List<Entry>()
  for _ in 0..10_000 {
    letters = List.filled_by(4, _ => Char(u8(65 + rng.below(26))))
    postcode = "{letters[0]}{letters[1]}{1 + rng.below(29)} {rng.below(10)}{letters[2]}{letters[3]}"
    rest = "supplier=Supplier {rng.below(20)}|amount={rng.below(9001)}.{rng.below(100).zero_pad(2)}"
    var typed = if rng.below(10) == 0 { postcode.lower_ascii() } else { copy postcode }
    if rng.below(10) == 0 { typed.add(" ") }
    history += changed(1, "{rest}|postcode={typed}", "{rest}|postcode={postcode}")
  }

  report = fixrules.learn(history, cutoff)
  expect report.rules().map(rule => rule.text()) == [postcode_rule]
  expect report.proposals[0].earlier.mistakes.is_empty() and report.earlier.edits_left == 0
}
