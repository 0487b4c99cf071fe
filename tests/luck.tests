// A condition has to make more difference than luck would.

import fixrules { Entry, Settings }
import random
import /src/helpers { changed, unchanged }
import ./clerks { invoice, reviewed, rules_from }
import ./model
import ./offices { Demands, Office, cutoff, history_of, is_earlier, settings_of }
import ./typists { Typists }

// Clerks set the terms on the first `fixed` of the invoices with these fields, and leave the rest.
fn terms_set(fields: Str, fixed: Size, left: Size) -> List<Entry> {
  changed(fixed, "{fields}|terms=none", "{fields}|terms=30 days")
    + unchanged(left, "{fields}|terms=none")
}

// They set them on all 30 of Acme's invoices, and on this many of Birch's 70.
fn terms_history(birch_fixed: Size) -> List<Entry> {
  terms_set("supplier=Acme", 30, 0) + terms_set("supplier=Birch", birch_fixed, 70 - birch_fixed)
}

const acme_rule = `When supplier is "Acme", set terms to "30 days".`

test "with 100 earlier reviews, a chi-square of 6.40 is enough" {
  expect rules_from(terms_history(57)) == [acme_rule]

  record = invoice("Acme", "terms", "none")
  later = List.filled(1000, Entry { id: "", record, status: :approved(cutoff) })
  unreviewed = List.filled(1000, Entry { id: "", record, status: :unreviewed })
  expect rules_from(terms_history(57) + later + unreviewed) == [acme_rule]
}

test "a chi-square of 5.84 isn't" { expect rules_from(terms_history(58)).is_empty() }

test "the test can be turned off" {
  expect rules_from(terms_history(58), Settings { tests_for_luck: false }) == [acme_rule]
}

test "a habit below the minimum accuracy shows when that's lowered" {
  report = fixrules.learn(terms_history(58), cutoff, Settings { min_accuracy: 0.85 })
  [proposal] = report.proposals else panic("there should be one proposal")
  expect proposal.rule.text() == `When terms is "none", set terms to "30 days".`
  expect (proposal.earlier.successes.size, proposal.earlier.mistakes.size) == (88, 12)
}

test "a rule that fails the test can't pass with a condition that leaves out no record" {
  // Each supplier has a source of its own, so either condition would vouch for the other.
  history =
    terms_set("supplier=Acme|source=web", 30, 0) + terms_set("supplier=Birch|source=post", 58, 12)
  expect rules_from(history).is_empty()
}

test "a rule can pass though a shorter one, with no mistakes, doesn't" {
  // Acme only stands out among the invoices that come by post.
  history = terms_set("supplier=Acme|source=post", 10, 0)
    + terms_set("supplier=Acme|source=web", 2, 0)
    + terms_set("supplier=Birch|source=post", 0, 10)
    + terms_set("supplier=Birch|source=web", 70, 8)

  expect rules_from(history)
    == [`When supplier is "Acme" and source is "post", set terms to "30 days".`]
}

test "a rule that asks only for an exact value of its own field is exempt" {
  history = changed(300, "country=UK", "country=GB")
    + changed(5, "country=U K", "country=GB")
    + unchanged(20, "country=FR")
  expect rules_from(history)
    == [`When country is "UK", set country to "GB".`, `When country is "U K", set country to "GB".`]
}

test "a fix that's made 9 times in 10 gives five rules at most, from 10,000 reviews" {
  set_time_limit(120s)
  var rng = random.new(u32(each(1..=3))), history = List<Entry>()
  for _ in 0..10_000 {
    var record = invoice("Supplier {rng.below(20)}", "terms", "none")
    record["source"] = ["web", "post", "email", "scan"][rng.below(4)]
    record["amount"] = "{rng.below(9001)}.{rng.below(100).zero_pad(2)}"
    var fixed = copy record
    if rng.below(10) != 0 { fixed["terms"] = "30 days" }
    history += reviewed(1, record, fixed)
  }

  expect rules_from(history).size <= 5
}

test "every proposal passes the test for luck, or is exempt" (office: Office, demands: Demands) {
  expect_no_luck(history_of(office), demands)
}

test "every rework passes the test for luck" (staff: Typists, demands: Demands) {
  expect_no_luck(typists.history_of(staff), demands)
}

fn expect_no_luck(history: [Entry], demands: Demands) {
  earlier = history.filter(is_earlier)
  settings = Settings { ..settings_of(demands), tests_for_luck: true }
  for rule in fixrules.learn(history, cutoff, settings).rules() {
    expect model.is_more_than_luck(rule, earlier.size, demands.accuracy, counted => {
      tally = model.tally_after([], counted, earlier)
      (tally.successes.size, tally.mistakes.size)
    })
  }
}
