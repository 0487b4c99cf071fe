import fixrules { Entry, Settings, Share }
import random
import ./model { Case, Day, Fate, Field, Row, Value }

// Clerks with habits give the search something to find, and the odd cases get in its way.
data Habit { field: Field, value: Value, also: (Field, Value)?, fate: Fate }
data Office { seed: u32, size: OfficeSize, habits: [Habit; 3], odd_cases: [Case?; 6] }
type OfficeSize = Int where 0 <= it <= 60

data Demands { support: Small, accuracy: Share, length: Small }
type Small = Int where 1 <= it <= 3

fn settings_of(demands: Demands) -> Settings {
  Settings {
    min_support: demands.support,
    min_accuracy: demands.accuracy,
    max_conditions: demands.length,
  }
}

fn has_value(row: Row, field: Field, value: Value) -> Bool {
  model.cell(model.record_of(row), field.name) == value.written
}

fn history_of(office: Office) -> List<Entry> {
  var rng = random.new(office.seed), cases = office.odd_cases.filter_map(case => case)
  values = Value.all
  for _ in 0..office.size {
    row = Row { a: values[rng.below(4)], b: values[rng.below(4)], c: values[rng.below(4)] }
    habit = office.habits.first_where(habit => {
      has_value(row, habit.field, habit.value)
        and (habit.also.map(((field, value)) => has_value(row, field, value)) else true)
    })

    cases.push(Case { row, fate: habit?.fate else :approved, day: Day(rng.below(4)) })
  }

  model.history_of(cases)
}

// Reviews on days 0 to 2 are learned from.
const cutoff = model.moment_of(3)

fn is_earlier(entry: Entry) -> Bool {
  entry.status is :approved(at) | :corrected(at, _) and at < cutoff
}

fn is_later(entry: Entry) -> Bool { entry.status is not :unreviewed and not is_earlier(entry) }

fn meets(demands: Demands, successes: Int, mistakes: Int) -> Bool {
  successes >= demands.support
    and successes * 10_000 >= demands.accuracy.units * (successes + mistakes)
    and successes > mistakes
}

test "proposals meet the minimums, with the model's counts" (office: Office, demands: Demands) {
  history = history_of(office)
  report = fixrules.learn(history, cutoff, settings_of(demands))
  rules = report.rules()
  for at, proposal in report.proposals {
    tally = model.tally_after(rules[..at], proposal.rule, history.filter(is_earlier))
    expect proposal.earlier == tally
    expect 1 <= proposal.rule.when.size <= demands.length - Int(proposal.rule.unless is not none)
    expect meets(demands, tally.successes.size, tally.mistakes.size) and tally.edits_saved > 0
    expect proposal.held_aside
      == model.tally_after(rules[..at], proposal.rule, history.filter(is_later))
  }

  expect report.earlier == fixrules.measure(rules, history.filter(is_earlier)).totals
  expect report.held_aside == fixrules.measure(rules, history.filter(is_later)).totals
  expect report.earlier.reviews + report.held_aside.reviews + report.unreviewed == history.size
}

test "only the earlier reviews choose the rules" (office: Office, other: Office, demands: Demands) {
  history = history_of(office)
  replaced = history_of(other).filter(entry => not is_earlier(entry)) + history.filter(is_earlier)
  expect fixrules.learn(replaced, cutoff, settings_of(demands)).rules()
    == fixrules.learn(history, cutoff, settings_of(demands)).rules()
}

test "unreviewed copies of the records change nothing" (office: Office, demands: Demands) {
  history = history_of(office)
  copies = history.map(entry => Entry { ..entry, status: :unreviewed })
  report = fixrules.learn(history, cutoff, settings_of(demands))
  expect fixrules.learn(copies + history, cutoff, settings_of(demands))
    == fixrules.Report { ..report, unreviewed: report.unreviewed + copies.size }
}

test "the order of records and fields doesn't matter" (office: Office, demands: Demands) {
  history = history_of(office)
  backward = history.reversed().map(entry => {
    Entry { ..entry, record: Map.of_pairs(entry.record.into_list().reversed()) }
  })

  expect fixrules.learn(backward, cutoff, settings_of(demands)).rules()
    == fixrules.learn(history, cutoff, settings_of(demands)).rules()
}

test "a rule that fails on the held-aside reviews is still proposed, with its mistakes" {
  row = Row { a: :one, b: :blank, c: :blank }
  fix = Case { row, fate: :written(:a, :ex), day: 2 }
  history = model.history_of([fix, fix, Case { row, fate: :approved, day: 3 }])
  [proposal] = fixrules.learn(history, cutoff, Settings { min_support: 2 }).proposals
    else panic("there should be one proposal")

  expect proposal.earlier == fixrules.Tally { successes: ["r0", "r1"], edits_saved: 2 }
  expect proposal.held_aside
    == fixrules.Tally { mistakes: ["r2"], overreaches: ["r2"], edits_saved: -1 }
}
