// A fallback is a rule that relies on those above it to take the records that it would get wrong.

import fixrules { Counts, Settings }
import ./clerks { filed, filed_for_strangers, invoice, rules_from }
import ./model
import ./offices { Demands, Office, cutoff, history_of, is_earlier, settings_of }

test "the last supplier gets its own rule, and a new supplier is left alone" {
  report = fixrules.learn(filed(20, "Acme", "41") + filed(10, "Birch", "99"), cutoff)
  expect report.rules().map(rule => rule.text()) == [
    `When supplier is "Acme", set account to "41".`,
    `When supplier is "Birch", set account to "99".`,
  ]

  expect not report.text().contains("Fallback")
  expect fixrules.apply(report.rules(), invoice("Dunmore", "account", ""))["account"] == ""
}

test "a fallback isn't a plain replacement, and loses a tie to a rule with one condition" {
  history = filed(20, "Acme", "41", "TBC")
    + filed(10, "Birch", "99", "TBC")
    + filed(10, "Cedar", "99", "TBC")

  expect rules_from(history) == [
    `When supplier is "Acme", set account to "41".`,
    `When supplier is "Birch", set account to "99".`,
    `When supplier is "Cedar", set account to "99".`,
  ]

  expect not fixrules.learn(history, cutoff).text().contains("Fallback")
}

test "a real default stays, and is marked with its counts alone" {
  history = filed(20, "Acme", "41") + filed(20, "Birch", "42") + filed_for_strangers(60, "99")
  report = fixrules.learn(history, cutoff, Settings { max_conditions: each(2, 1) })
  expect report.text().lines().first_items(11) == [
    `1. When supplier is "Acme", set account to "41".`,
    "   Earlier:    20 right, 0 wrong, saves 20 edits",
    "   Held aside: 0 right, 0 wrong, saves 0 edits",
    `2. When supplier is "Birch", set account to "42".`,
    "   Earlier:    20 right, 0 wrong, saves 20 edits",
    "   Held aside: 0 right, 0 wrong, saves 0 edits",
    `3. When account is blank, set account to "99".`,
    "   Earlier:    60 right, 0 wrong, saves 60 edits",
    "   Held aside: 0 right, 0 wrong, saves 0 edits",
    "   Fallback:   60 right, 40 wrong without the rules above",
    "",
  ]

  expect report.proposals.map(proposal => proposal.fallback)
    == [none, none, Counts { successes: 60, mistakes: 40 }]
}

test "just the fallbacks are marked, with their counts alone" (office: Office, demands: Demands) {
  history = history_of(office)
  for proposal in fixrules.learn(history, cutoff, settings_of(demands)).proposals {
    alone = model.tally_after([], proposal.rule, history.filter(is_earlier))
    counts = Counts { successes: alone.successes.size, mistakes: alone.mistakes.size }
    is_fallback = counts.mistakes >= proposal.earlier.mistakes.size + demands.support
    expect proposal.fallback == if is_fallback { some(counts) } else { none }
  }
}
