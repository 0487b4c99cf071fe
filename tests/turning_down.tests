// A proposal that the user has turned down is left out, and nothing takes its place.

import fixrules { Condition, Entry, Report, Rule, Settings }
import json
import /src/helpers { changed, equals, unchanged }
import ./clerks { filed, filed_for_strangers, held_aside, rules_from, unrelated_values }
import ./offices { cutoff }

fn learn_without(turned_down: [Rule], history: [Entry]) -> Report {
  fixrules.learn(history, cutoff, Settings { turned_down })
}

const country_rule = Rule { when: [equals("country", "UK")], action: :replace("country", "GB") }
const phone_rule = Rule { when: [equals("phone", "N/A")], action: :clear("phone") }

fn fixes(countries: Size, phones: Size) -> List<Entry> {
  changed(countries, "country=UK", "country=GB") + changed(phones, "phone=N/A", "phone=")
}

fn addresses() -> List<Entry> { fixes(20, 10) + unchanged(10, "country=FR|phone=0113") }

test "a rule that's turned down is left out, and the totals take no credit for it" {
  expect fixrules.learn(addresses(), cutoff).rules() == [country_rule, phone_rule]

  report = learn_without([country_rule], addresses())
  expect report.rules() == [phone_rule] and report.left_out == 1
  expect report.text().lines() == [
    `1. When phone is "N/A", clear phone.`,
    "   Earlier:    10 right, 0 wrong, saves 10 edits",
    "   Held aside: 0 right, 0 wrong, saves 0 edits",
    "",
    "Earlier:    40 reviews, edits go from 30 to 20, 10 of 30 corrected records finished, "
      + "0 of 10 approved records changed",
    "Held aside: 0 reviews, edits go from 0 to 0, 0 of 0 corrected records finished, "
      + "0 of 0 approved records changed",
    "Not used:   0 unreviewed records",
    "Left out:   1 rule that was turned down",
  ]
}

test "a rule that's turned down twice is counted once" {
  report = learn_without([country_rule, phone_rule, country_rule], addresses())
  expect report.text().starts_with("No rule was found.\n")
  expect (report.earlier.edits_made, report.earlier.edits_left) == (30, 30)
  expect report.text().ends_with("\nLeft out:   2 rules that were turned down")
}

test "turning down rules that aren't proposed changes nothing" {
  near_misses = [
    Rule { ..country_rule, when: [equals("country", "uk")] },
    Rule { ..country_rule, action: :replace("country", "IE") },
    Rule { ..country_rule, unless: equals("phone", "0113") },
  ]

  report = learn_without(near_misses, addresses())
  expect report == fixrules.learn(addresses(), cutoff)
  expect report.rules() == [country_rule, phone_rule] and report.left_out == 0
  expect report.text().ends_with("\nNot used:   0 unreviewed records")
}

test "the held-aside totals take no credit either" {
  report = learn_without([country_rule], addresses() + held_aside(fixes(4, 3)))
  tally = report.proposals[0].held_aside
  expect report.rules() == [phone_rule] and (tally.successes.size, tally.mistakes.size) == (3, 0)
  expect report.held_aside
    == fixrules.Totals { reviews: 7, corrected: 7, finished: 3, edits_made: 7, edits_left: 4 }
}

fn expect_only_rule_is_left_out(wording: Str, turned_down: Rule, history: [Entry]) {
  expect rules_from(history) == [wording]

  report = learn_without([turned_down], history)
  expect report.proposals.is_empty() and report.left_out == 1
}

test "the order of a rule's conditions doesn't matter" {
  history = changed(20, "source=web|supplier=Acme", "source=web|supplier=Acme|account=4100")
    + unchanged(20, "source=post|supplier=Acme")
    + unchanged(20, "source=web|supplier=Bolt")

  expect_only_rule_is_left_out(
    `When source is "web" and supplier is "Acme", set account to "4100".`,
    Rule {
      when: [equals("supplier", "Acme"), equals("source", "web")],
      action: :replace("account", "4100"),
    },
    history,
  )
}

test "the order of a swap's fields doesn't matter" {
  expect_only_rule_is_left_out(
    `When phone has the word "x", swap email with phone.`,
    Rule {
      when: [Condition { field: "phone", test: :has_word("x") }],
      action: :swap("phone", "email"),
    },
    changed(10, "email=0#|phone=u#@x", "email=u#@x|phone=0#")
      + unchanged(10, "email=u#@x|phone=0#"),
  )
}

test "a saved rule can be turned down, and doesn't come back in other words" {
  history = ["ny", "ca", "tx", "fl"].flat_map(
    state => changed(10, "state={state}", "state={state.upper_ascii()}")
  ) + changed(1, "state=wa", "state=WA")

  saved = json.encode(fixrules.learn(history, cutoff).rules()[0])
  rule = json.decode_strict<Rule>(saved)
  expect_only_rule_is_left_out("Always make state upper case.", rule, history)
}

fn phones() -> List<Entry> {
  changed(10, "phone=N/A", "phone=") + unchanged(10, "phone=0113")
}

test "setting a field to nothing isn't the same action as clearing it" {
  report = learn_without([Rule { ..phone_rule, action: :replace("phone", "") }], phones())
  expect report.rules() == [phone_rule] and report.left_out == 0
}

test "one more review can bring a turned-down rule back in broader words" {
  expect_only_rule_is_left_out(`When phone is "N/A", clear phone.`, phone_rule, phones())

  report = learn_without([phone_rule], phones() + changed(1, "phone=N/K", "phone="))
  [proposal] = report.proposals else panic("there should be one proposal")
  expect proposal.rule.text() == `When phone has the word "N", clear phone.`
  expect (proposal.earlier.successes.size, proposal.earlier.mistakes.size) == (11, 0)
  expect report.left_out == 0
}

fn clearing_if_same(field: Str, other: Str) -> Rule {
  Rule { when: [Condition { field, test: :same_as(other) }], action: :clear("c") }
}

test "a match between two fields is turned down only in the form that's proposed" {
  var history = List<Entry>()
  values = unrelated_values(11)
  for n in 0..10 {
    same = "a={values[n]}|b={values[n]}"
    history += changed(1, "{same}|c=x", "{same}|c=")
    history += unchanged(1, "a={values[n]}|b={values[n + 1]}|c=x")
  }

  wording = "When a is the same as b, clear c."
  expect_only_rule_is_left_out(wording, clearing_if_same("a", "b"), history)
  expect learn_without([clearing_if_same("b", "a")], history) == fixrules.learn(history, cutoff)
}

fn filing(supplier: Str, account: Str) -> Rule {
  Rule { when: [equals("supplier", supplier)], action: :replace("account", account) }
}

const default_rule = Rule { when: [equals("account", "")], action: :replace("account", "99") }

fn invoices(strangers: Size) -> List<Entry> {
  filed(20, "Acme", "41") + filed(10, "Birch", "42") + filed_for_strangers(strangers, "99")
}

test "a rule that falls below the minimum accuracy goes too, and isn't counted as turned down" {
  (acme, birch) = (filing("Acme", "41"), filing("Birch", "42"))

  // 379 is one short of 95 in 100. With two conditions, its default would have Acme as an
  // exception.
  (strangers, max_conditions) = each((60, 2), (379, 1))
  (history, settings) = (invoices(strangers), Settings { max_conditions })
  expect fixrules.learn(history, cutoff, settings).rules() == [acme, birch, default_rule]

  report = fixrules.learn(history, cutoff, Settings { ..settings, turned_down: [acme] })
  expect report.rules() == [birch] and report.left_out == 1
  expect report.earlier.edits_made - report.earlier.edits_left == 10
}

test "a rule that's still accurate enough stays, with the counts and the mark of its new place" {
  (acme, birch) = (filing("Acme", "41"), filing("Birch", "42"))
  expect learn_without([acme], invoices(380)).rules() == [birch, default_rule]

  marked = learn_without([acme], invoices(380)).proposals[1]
  expect (marked.earlier.successes.size, marked.earlier.mistakes.size) == (380, 20)
  expect marked.fallback == fixrules.Counts { successes: 380, mistakes: 30 }

  unmarked = learn_without([acme, birch], invoices(570)).proposals[0]
  expect (unmarked.earlier.successes.size, unmarked.earlier.mistakes.size) == (570, 30)
  expect unmarked.fallback is none
}

test "a rule that's turned down is counted, even if it would have gone anyway" {
  expect learn_without([filing("Acme", "41"), default_rule], invoices(60)).left_out == 2
}

fn three_accounts() -> List<Entry> {
  filed(20, "Acme", "1") + filed(20, "Birch", "2") + filed_for_strangers(60, "99")
}

test "the report says when a rule goes because it relied on one that was turned down" {
  (acme, birch) = (filing("Acme", "1"), filing("Birch", "2"))
  expect fixrules.learn(three_accounts(), cutoff).rules() == [acme, birch, default_rule]

  report = learn_without([acme], three_accounts())
  expect report.rules() == [birch] and report.also_out == 1
  expect report.text().lines().last_items(2) == [
    "Left out:   1 rule that was turned down",
    "Also out:   1 rule that relied on a turned-down one",
  ]
}

test "a rule that's turned down isn't also out" {
  report = learn_without([filing("Acme", "1"), default_rule], three_accounts())
  expect report.also_out == 0
  expect report.text().ends_with("\nLeft out:   2 rules that were turned down")
}

test "each rule that relied on a turned-down one is counted" {
  history = [("Acme", "1"), ("Birch", "2")].flat_map(((supplier, account)) => {
    before = "supplier={supplier}|source=web"
    changed(30, before, "{before}|account={account}") + changed(
      10,
      "supplier={supplier}|source=customs",
      "supplier={supplier}|source=customs|account=9",
    )
  })

  customs = Rule { when: [equals("source", "customs")], action: :replace("account", "9") }
  report = fixrules.learn(history, cutoff, Settings { max_conditions: 1, turned_down: [customs] })
  expect report.proposals.is_empty() and (report.left_out, report.also_out) == (1, 2)
  expect report.text().ends_with("\nAlso out:   2 rules that relied on a turned-down one")
}
