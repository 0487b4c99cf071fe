import fixrules { Action, Rework, Rule }
import ./model { Case, Row }

// Each number picks one of the model's conditions or actions.
data Picks { first: u8?, second: u8?, action: u8, unless: u8? }

// Each of these turns one of the model's values into another.
const reworks: List<Action> = [
  :rework("a", Rework { first: :keep_digits }),
  :rework("b", Rework { first: :replace_word("x", "1") }),
  :rework("c", Rework { first: :keep_digits, then: :replace_word("1", "x") }),
]

fn rule_of(picks: Picks) -> Rule {
  conditions = model.all_conditions()
  actions = model.all_actions() + reworks
  Rule {
    when: [picks.first, picks.second].filter_map(
      pick => conditions[Int(try pick) % conditions.size]
    ),
    action: actions[Int(picks.action) % actions.size],
    unless: picks.unless.map(pick => conditions[Int(pick) % conditions.size]),
  }
}

test "applying rules agrees with the model" (picks: List<Picks>, row: Row) {
  rules = picks.map(rule_of)
  record = model.record_of(row)
  expect fixrules.apply(rules, record) == model.run(rules, record)
}

test "measuring rules agrees with the model" (picks: List<Picks>, cases: List<Case>) {
  rules = picks.map(rule_of)
  history = model.history_of(cases)
  measured = fixrules.measure(rules, history)
  expect measured.tallies == List.filled_by(rules.size, at => model.tally_in(rules, at, history))

  // For each review, these are the edits that it took, and those that it would take now.
  edits = history.filter_map(entry => {
    wanted = try model.approved_as(entry)
    (
      model.unlike(entry.record, wanted).size,
      model.unlike(model.run(rules, entry.record), wanted).size,
    )
  })

  totals = measured.totals
  expect totals == fixrules.Totals {
    reviews: edits.size,
    corrected: edits.count(((made, _)) => made > 0),
    finished: edits.count(((made, left)) => made > 0 and left == 0),
    spoiled: edits.count(((made, left)) => made == 0 and left > 0),
    edits_made: edits.sum(pair => pair.0),
    edits_left: edits.sum(pair => pair.1),
  }

  // No saved edit is counted twice, and none is missed.
  expect measured.tallies.sum(tally => tally.edits_saved) == totals.edits_made - totals.edits_left
}

// This doesn't use the model's account of which rule loses what.
test "no moved value vanishes without a rule being blamed" (picks: List<Picks>, cases: List<Case>) {
  rules = picks.map(rule_of)
  history = model.history_of(cases)
  blamed = fixrules.measure(rules, history).tallies.flat_map(tally => tally.losses)
  for entry in history {
    wanted = model.approved_as(entry) else entry.record
    put_in = model.unlike(entry.record, wanted).map(field => model.cell(wanted, field))
    (had, has) = (entry.record.values(), fixrules.apply(rules, entry.record).values())
    expect blamed.has(entry.id)
      == put_in.any(value => value != "" and had.has(value) and not has.has(value))
  }
}
