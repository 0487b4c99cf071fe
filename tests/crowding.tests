// A broad rule has to wait for the narrower ones that would put its mistakes right.

import fixrules { Action, Counts, Entry }
import ./clerks { filed, filed_for_strangers, rules_from }
import ./model
import ./offices { Demands, Office, cutoff, history_of, is_earlier, settings_of }
import ./rivals { rival_of }
import ./typists { Typists }

test "a small supplier's rule goes ahead of one that would misfile its invoices" {
  history = filed(960, "Acme", "41") + filed(40, "Birch", "99")
  expect rules_from(history) == [
    `When supplier is "Birch", set account to "99".`,
    `When supplier is "Acme", set account to "41".`,
  ]

  totals = fixrules.learn(history, cutoff).earlier
  expect (totals.edits_made, totals.edits_left) == (1000, 0)
}

test "a default goes after each of its exceptions" {
  history = filed(25, "Acme", "41") + filed(15, "Birch", "42") + filed_for_strangers(960, "99")
  expect rules_from(history) == [
    `When supplier is "Acme", set account to "41".`,
    `When supplier is "Birch", set account to "42".`,
    `When account is blank, set account to "99".`,
  ]

  proposals = fixrules.learn(history, cutoff).proposals
  expect (proposals[2].earlier.successes.size, proposals[2].earlier.mistakes.size) == (960, 0)
  expect proposals.map(proposal => proposal.fallback)
    == [none, none, Counts { successes: 960, mistakes: 40 }]
}

test "no rule crowds out a narrower one" (office: Office, demands: Demands) {
  expect_no_crowding(history_of(office).filter(is_earlier), model.all_actions(), demands)
}

test "no rule crowds out a narrower one, with reworks" (staff: Typists, demands: Demands) {
  history = typists.history_of(staff)
  expect_no_crowding(history, typists.actions_in(history, demands.support), demands)
}

fn expect_no_crowding(history: [Entry], actions: [Action], demands: Demands) {
  rules = fixrules.learn(history, cutoff, settings_of(demands)).rules()
  for at, rule in rules {
    expect rival_of(rules[..at], rule, history).crowds_out(actions, rules[..at], history, demands)
      == []
  }
}
