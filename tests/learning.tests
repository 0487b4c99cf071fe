import fixrules { Entry, Record, Settings }
import ./model { Case, Row }
import ./offices { Demands, Office, cutoff, history_of, is_earlier, is_later, meets, settings_of }
import ./typists { Typists }

test "proposals meet the minimums, with the model's counts" (office: Office, demands: Demands) {
  expect_the_models_counts(history_of(office), demands)
}

test "reworks meet the minimums, with the model's counts" (staff: Typists, demands: Demands) {
  expect_the_models_counts(typists.history_of(staff), demands)
}

fn expect_the_models_counts(history: [Entry], demands: Demands) {
  report = fixrules.learn(history, cutoff, settings_of(demands))
  rules = report.rules()
  for at, proposal in report.proposals {
    tally = model.tally_in(rules, at, history.filter(is_earlier))
    expect proposal.earlier == tally
    action = proposal.rule.action
    fewest = if model.is_rework_or_fill(action) { 0 } else { 1 }
    expect fewest
      <= proposal.rule.when.size
      <= demands.length - Int(proposal.rule.unless is not none)
    successes = history.filter(entry => tally.successes.has(entry.id))
    expect model.has_grounds(action, successes, demands.support)
    expect meets(demands, tally.successes.size, tally.mistakes.size) and tally.edits_saved > 0
    expect proposal.held_aside == model.tally_in(rules, at, history.filter(is_later))
  }

  expect report.earlier == fixrules.measure(rules, history.filter(is_earlier)).totals
  expect report.held_aside == fixrules.measure(rules, history.filter(is_later)).totals
  expect report.earlier.reviews + report.held_aside.reviews + report.unreviewed == history.size
}

test "only the earlier reviews choose the rules" (office: Office, other: Office, demands: Demands) {
  history = history_of(office)
  replaced = history_of(other).filter(entry => not is_earlier(entry)) + history.filter(is_earlier)
  expect fixrules.learn(replaced, cutoff, settings_of(demands)).rules()
    == fixrules.learn(history, cutoff, settings_of(demands)).rules()
}

test "unreviewed copies of the records change nothing" (office: Office, demands: Demands) {
  history = history_of(office)
  copies = history.map(entry => Entry { ..entry, status: :unreviewed })
  report = fixrules.learn(history, cutoff, settings_of(demands))
  expect fixrules.learn(copies + history, cutoff, settings_of(demands))
    == fixrules.Report { ..report, unreviewed: report.unreviewed + copies.size }
}

test "the order of records and fields doesn't matter" (office: Office, demands: Demands) {
  expect_the_same_backward(history_of(office), demands)
}

test "the order of records and fields doesn't matter to reworks" (
  staff: Typists,
  demands: Demands,
) {
  expect_the_same_backward(typists.history_of(staff), demands)
}

fn expect_the_same_backward(history: [Entry], demands: Demands) {
  backward = history.reversed().map(entry => {
    Entry { ..entry, record: Map.of_pairs(entry.record.into_list().reversed()) }
  })

  expect fixrules.learn(backward, cutoff, settings_of(demands)).rules()
    == fixrules.learn(history, cutoff, settings_of(demands)).rules()
}

test "a rule that fails on the held-aside reviews is still proposed, with its mistakes" {
  row = Row { a: :one, b: :blank, c: :blank }
  fix = Case { row, fate: :written(:a, :ex), day: 2 }
  history = model.history_of([fix, fix, Case { row, fate: :approved, day: 3 }])
  [proposal] = fixrules.learn(history, cutoff, Settings { min_support: 2 }).proposals
    else panic("there should be one proposal")

  expect proposal.earlier == fixrules.Tally { successes: ["r0", "r1"], edits_saved: 2 }
  expect proposal.held_aside
    == fixrules.Tally { mistakes: ["r2"], overreaches: ["r2"], edits_saved: -1 }
}

// Returns the entry with the same change made to its record before and after review.
fn reshaped(entry: Entry, reshape: fn(Record) -> Record) -> Entry {
  var changed = Entry { ..entry, record: reshape(entry.record) }
  if entry.status is :corrected(at, after) { changed.status = :corrected(at, reshape(after)) }
  changed
}

test "a missing field is the same as an empty one" (office: Office, demands: Demands) {
  history = history_of(office)
  sparse = history.map(entry => reshaped(entry, record => {
    Map.of_pairs(record.into_list().filter(((_, value)) => value != ""))
  }))

  padded = history.map(entry => reshaped(entry, record => {
    Map.of(["a", "b", "c", "unused"], field => (Text(field), model.cell(record, field)))
  }))

  expect fixrules.learn(sparse, cutoff, settings_of(demands))
    == fixrules.learn(padded, cutoff, settings_of(demands))
}
