// Generated histories in which field a is badly typed, and clerks rework it.

import fixrules { Action, Entry, Record, Rework, Step }
import random
import ./model
import ./offices { OfficeSize }

// Clerks have a habit for each value of b, which is often the same one. Now and then they slip.
pub data Typists { seed: u32, size: OfficeSize }

const words: List<Text> = ["x", "X", "y", "1"]
const sources: List<Text> = ["", "1", "x"]

const steps: List<Step> = model.plain_steps + [
  Step.remove(' '),
  :remove('-'),
  :replace_word("x", "y"),
  :replace_word("X", "1"),
  :replace_word("y", "z"),
]

fn pick<T: Copy>(choices: [T], edit rng: random.Rng) -> T { choices[rng.below(choices.size)] }

fn typed_value(edit rng: random.Rng) -> Text {
  var value = pick(words, edit rng)
  if rng.below(4) > 0 {
    value += pick([" ", "-", "  "], edit rng) + pick(words, edit rng)
  }

  if rng.below(4) == 0 { value += " " }
  value
}

fn habit(edit rng: random.Rng) -> Action? {
  (first, then) = (pick(steps, edit rng), pick(steps, edit rng))
  match rng.below(8) {
    0 => none
    1 => Action.replace("a", pick(words, edit rng))
    2 => Action.fill("c", "a")
    else => Action.rework("a", Rework {
      first,
      then: if model.is_in_order(first, then) { then } else { none },
    })
  }
}

// They're all before the cutoff.
pub fn history_of(typists: Typists) -> List<Entry> {
  var rng = random.new(typists.seed)
  usual = habit(edit rng)
  habits = sources.map(_ => if rng.below(3) > 0 { usual } else { habit(edit rng) })
  slips = rng.below(4)
  List.filled_by(typists.size, number => {
    source = rng.below(sources.size)
    var record = Record()
    record["a"] = typed_value(edit rng)
    record["b"] = sources[source]
    record["c"] = pick(["", "", "y"], edit rng)
    action = if rng.below(20) < slips { habit(edit rng) } else { habits[source] }
    after = action.map(done => model.acted(done, record)) else record
    Entry { id: "r{number}", record, status: :corrected(model.moment_of(0), after) }
  })
}

// Returns every action that could have a rule.
pub fn actions_in(history: [Entry], support: Int) -> List<Action> {
  var actions = Set.of(model.all_actions())
  for entry in history {
    after = model.approved_as(entry) else continue
    for field in model.unlike(entry.record, after) {
      (had, has) = (model.cell(entry.record, field), model.cell(after, field))
      actions.add(:replace(field, has))
      for how in reworks_to_try(had, has) {
        if model.reworked(how, had) == has { actions.add(:rework(field, how)) }
      }
    }
  }

  actions.keys().filter(action => {
    successes = model.tally_after([], fixrules.Rule { when: [], action }, history).successes
    model.has_grounds(action, history.filter(entry => successes.has(entry.id)), support)
  })
}

fn reworks_to_try(before: Str, after: Str) -> List<Rework> {
  var all = List<Rework>()
  for first in steps_to_try(before, after) {
    all.push(Rework { first })
    for then in steps_to_try(model.stepped(first, before), after) {
      // README.md's Limits say why a word isn't replaced twice.
      if first is :replace_word(_, by) and then is :replace_word(word, _) and by == word {
        continue
      }

      if model.is_in_order(first, then) { all.push(Rework { first, then }) }
    }
  }

  all
}

fn steps_to_try(before: Str, after: Str) -> List<Step> {
  model.plain_steps
    + [Step.remove(' '), :remove('-')]
    + model.words_of(before)
      .flat_map(word => model.words_of(after).map(by => Step.replace_word(word, by)))
}
