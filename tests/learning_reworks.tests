// Learning to rework values.

import fixrules { Entry, Settings }
import random
import /src/helpers { changed, record, unchanged }
import ./clerks { counted_rules, held_aside, rules_from }
import ./offices { cutoff }

test "a few values fixed many times get a rule each, until there's enough variety" {
  states = ["ca", "fl", "ny", "tx"]
  history = states.flat_map(state => changed(10, "state={state}", "state={state.upper_ascii()}"))
  lookups =
    states.map(state => "When state is \"{state}\", set state to \"{state.upper_ascii()}\".")
  expect rules_from(history) == lookups

  fifth = changed(1, "state=wa", "state=WA")[0]
  expect counted_rules(history + [fifth]) == [("Always make state upper case.", 41, 0)]

  expect rules_from(history + held_aside([fifth])) == lookups
  expect rules_from(history + [Entry { ..fifth, status: :unreviewed }]) == lookups
}

test "a word is replaced, with an exception if it needs one" {
  history = changed(10, "street=# High St", "street=# High Street")
    + changed(10, "street=# Mill St", "street=# Mill Street")
    + unchanged(10, "street=# Station Road")

  rule = `Always replace the word "St" with "Street" in street`
  expect counted_rules(history) == [("{rule}.", 20, 0)]
  expect counted_rules(history + unchanged(6, "street=# St Albans"))
    == [("{rule}, unless street has the word \"Albans\".", 20, 0)]
}

fn postcodes(with_both_faults: Size) -> List<Entry> {
  changed(100, "postcode=ls# 1ab", "postcode=LS# 1AB")
    + changed(90, "postcode=LS# 1AB ", "postcode=LS# 1AB")
    + changed(with_both_faults, "postcode=ls# 1ab ", "postcode=LS# 1AB")
}

const postcode_rule = "Always tidy the spaces in postcode and then make postcode upper case."

test "two actions are joined if the minimum support of records need both" {
  expect counted_rules(postcodes(5)) == [(postcode_rule, 195, 0)]
  expect fixrules.learn(postcodes(5), cutoff).proposals[0].earlier.edits_saved == 195

  expect counted_rules(postcodes(4)) == [
    ("Always make postcode upper case.", 100, 4),
    ("Always tidy the spaces in postcode.", 90, 0),
  ]
  expect fixrules.learn(postcodes(4), cutoff).proposals.all(proposal => proposal.fallback is none)
}

test "removing a character wins a tie with keeping the digits, which never blanks a field" {
  dashed = changed(10, "phone=0113-496-#", "phone=0113496#")
  expect rules_from(dashed) == [`Always remove "-" from phone.`]

  history =
    dashed + changed(10, "phone=(0113) 497 #", "phone=0113497#") + changed(5, "phone=N/A", "phone=")
  expect counted_rules(history) == [
    ("Always keep only the digits in phone.", 20, 0),
    (`When phone is "N/A", clear phone.`, 5, 0),
  ]

  rules = fixrules.learn(history, cutoff).rules()
  expect fixrules.apply(rules, record("phone=ask Ann"))["phone"] == "ask Ann"
}

test "two removals are joined in code-point order" {
  history =
    changed(10, "amount=£#.50", "amount=#.50") + changed(10, "amount=£#,000.50", "amount=#000.50")
  expect counted_rules(history)
    == [(`Always remove "," from amount and then remove "£" from amount.`, 20, 0)]
}

test "two independent faults in 10,000 postcodes get one rule" {
  set_time_limit(120s)
  var rng = random.new(u32(each(1..=3))), history = List<Entry>()
  for _ in 0..10_000 {
    letters = List.filled_by(4, _ => Char(u8(65 + rng.below(26))))
    postcode = "{letters[0]}{letters[1]}{1 + rng.below(29)} {rng.below(10)}{letters[2]}{letters[3]}"
    rest = "supplier=Supplier {rng.below(20)}|amount={rng.below(9001)}.{rng.below(100).zero_pad(2)}"
    var typed = if rng.below(10) == 0 { postcode.lower_ascii() } else { copy postcode }
    if rng.below(10) == 0 { typed.add(" ") }
    history += changed(1, "{rest}|postcode={typed}", "{rest}|postcode={postcode}")
  }

  report = fixrules.learn(history, cutoff)
  expect report.rules().map(rule => rule.text()) == [postcode_rule]
  expect report.proposals[0].earlier.mistakes.is_empty() and report.earlier.edits_left == 0
}

test "a pair's need is counted among the records that meet its rule's conditions" {
  // Just one record that comes by web has both faults.
  by_web = changed(20, "a=x#|by=web", "a=X#|by=web")
    + changed(20, "a=X# |by=web", "a=X#|by=web")
    + changed(1, "a=x# |by=web", "a=X#|by=web")
  by_post = changed(9, "a=x# |by=post", "a=X#|by=post") + unchanged(40, "a=x# |by=post")
  expect not rules_from(by_web + by_post).any(rule => rule.contains("and then"))
}

test "a rework waits for a narrower rule that puts its mistakes right" {
  history = changed(200, "a=x#", "a=X#") + changed(6, "a=x0", "a=") + changed(5, "a=x999", "a=")
  expect counted_rules(history) == [
    (`When a is "x0", clear a.`, 6, 0),
    (`When a is "x999", clear a.`, 5, 0),
    ("Always make a upper case.", 200, 0),
  ]
  expect fixrules.learn(history, cutoff).proposals[2].fallback
    == fixrules.Counts { successes: 200, mistakes: 11 }
}

test "a broad rule waits for a rework that puts its mistakes right" {
  history = changed(200, "a=x#|by=web", "a=|by=web") + changed(5, "a=x#-0|by=web", "a=x#0|by=web")
  expect rules_from(history).first() == `Always remove "-" from a.`
}

test "a word that's replaced twice isn't proposed, though it would be worth more" {
  history = changed(10, "a=# St", "a=# Street") + changed(9, "a=# Str", "a=# Street")
  expect rules_from(history) == [
    `Always replace the word "St" with "Street" in a.`,
    `Always replace the word "Str" with "Street" in a.`,
  ]
}

test "two words are replaced by one action only if enough values have both" {
  apart = changed(10, "a=# St", "a=# Street") + changed(9, "a=N #", "a=North #")
  expect rules_from(apart + changed(5, "a=St # N", "a=Street # North")) == [
    `Always replace the word "N" with "North" in a and then replace the word "St" with "Street" in a.`,
  ]
}

test "ties go to single reworks in their order, then to fills, and then to pairs" {
  history = changed(10, "a= x#", "a=X#")
    + changed(10, "z=#", "b=#|z=#")
    + changed(10, "c=# St", "c=# Street")
    + changed(10, "d=xX Y#", "d=Xx Y#")
    + changed(10, "e=xX Y#", "e=xx y#")
    + changed(10, "f=xX y#", "f=XX Y#")
    + changed(10, "g=x#", "g=#")
    + changed(10, "h=x-#", "h=x#")
    + changed(10, "i= x #", "i=x #")

  expect rules_from(history) == [
    "Always tidy the spaces in i.",
    `Always remove "-" from h.`,
    "Always keep only the digits in g.",
    "Always make f upper case.",
    "Always make e lower case.",
    "Always capitalize the words in d.",
    `Always replace the word "St" with "Street" in c.`,
    "Always fill in b from z.",
    "Always tidy the spaces in a and then make a upper case.",
  ]
}

test "an old action wins a tie with a new one" {
  history = changed(10, "a=x#|by=web|z=#", "a=X#|by=web") + unchanged(10, "a=x#|by=post|z=#")
  expect rules_from(history)
    == [`When by is "web", clear z.`, `When by is "web", make a upper case.`]
}

test "pairs that share a half take their own records, and leave the rest to one broad rule" {
  var history = List<Entry>()
  for (short, long, count) in [
    ("St", "Street", 9),
    ("Rd", "Road", 8),
    ("Av", "Avenue", 7),
    ("Sq", "Square", 6),
  ] {
    history += changed(200, "a=# {long} ", "a=# {long}")
      + changed(count, "a=# {short} ", "a=# {long}")
  }

  pair = "tidy the spaces in a and then replace the word"
  expect counted_rules(history) == [
    ("When a has the word \"Av\", {pair} \"Av\" with \"Avenue\" in a.", 7, 0),
    ("When a has the word \"Sq\", {pair} \"Sq\" with \"Square\" in a.", 6, 0),
    ("When a has the word \"Rd\", {pair} \"Rd\" with \"Road\" in a.", 8, 0),
    ("Always {pair} \"St\" with \"Street\" in a.", 809, 0),
  ]
}

test "in a circle, a pair gets the condition whose wording sorts first, of those that fit alike" {
  history = ["Street", "Road", "Avenue"].flat_map(
    word => changed(200, "street=# {word} ", "street=# {word}")
  )
    + changed(9, "street=# St ", "street=# Street")
    + changed(8, "street=# Rd ", "street=# Road")
    + changed(7, "street=# Av |area=p#|by=fax", "street=# Avenue|area=p#|by=fax")

  pair = "tidy the spaces in street and then replace the word"
  expect counted_rules(history) == [
    ("When area starts with \"p\", {pair} \"Av\" with \"Avenue\" in street.", 7, 0),
    ("When street has the word \"Rd\", {pair} \"Rd\" with \"Road\" in street.", 8, 0),
    ("Always {pair} \"St\" with \"Street\" in street.", 609, 0),
  ]
}

test "whole values with a stray space go ahead of the pairs that could mend them" {
  history = changed(400, "a=City# |n=#", "a=City#|n=#")
    + ["777", "888", "999"].flat_map(name => changed(6, "a=City{name} |n=#", "a=Town{name}|n=#"))

  expect counted_rules(history) == [
    (`When a is "City999 ", set a to "Town999".`, 6, 0),
    (`When a is "City888 ", set a to "Town888".`, 6, 0),
    (
      `Always tidy the spaces in a and then replace the word "City777" with "Town777" in a.`,
      406,
      0,
    ),
  ]
}
