// Compares the search with trying every rule that the model's world has.

import bitset { BitSet }
import fixrules { Action, Condition, Entry, Rule }
import ./model
import ./offices { Demands, Office, cutoff, history_of, is_earlier, meets, settings_of }

// The positions of the records that a rule gets right and wrong.
data Effect { right: BitSet, wrong: BitSet }

// A rule's successes less its mistakes, and how many conditions it has.
data Score { net: Int, length: Int }

fn positions(history: [Entry], is_in: fn(Entry) -> Bool) -> BitSet {
  var found = BitSet.new()
  for at, entry in history {
    if is_in(entry) { found.add(at) }
  }

  found
}

fn effect_of(earlier: [Rule], rule: Rule, history: [Entry]) -> Effect {
  tally = model.tally_after(earlier, rule, history)
  Effect {
    right: positions(history, entry => tally.successes.has(entry.id)),
    wrong: positions(history, entry => tally.mistakes.has(entry.id)),
  }
}

// Adds the score of each acceptable rule that has `length` conditions or more, and narrows
// `effect`.
fn add_scores(
  effect: Effect,
  length: Int,
  sets: [BitSet],
  demands: Demands,
  edit scores: Set<Score>,
) {
  (right, wrong) = (effect.right.count(), effect.wrong.count())
  if length > demands.length or right < demands.support { return }
  for set in sets {
    (right_in, wrong_in) = (effect.right.count_shared(set), effect.wrong.count_shared(set))
    if meets(demands, right_in, wrong_in) { scores.add(Score { net: right_in - wrong_in, length }) }

    // The same condition, as an exception.
    if length > 1
        and wrong_in >= demands.support
        and meets(demands, right - right_in, wrong - wrong_in) {
      scores.add(Score { net: (right - right_in) - (wrong - wrong_in), length })
    }

    if length < demands.length {
      var narrowed = copy effect
      narrowed.right.retain_all(set)
      narrowed.wrong.retain_all(set)
      add_scores(narrowed, length + 1, sets, demands, edit scores)
    }
  }
}

fn scores_for(
  action: Action,
  conditions: [Condition],
  earlier: [Rule],
  history: [Entry],
  demands: Demands,
) -> Set<Score> {
  var scores = Set<Score>()
  effect = effect_of(earlier, Rule { when: [], action }, history)
  if effect.right.is_empty() { return scores }

  sets =
    conditions.map(condition => positions(history, entry => model.passes(condition, entry.record)))
  add_scores(effect, 1, sets, demands, edit scores)
  scores
}

test "no acceptable rule could be added to the list" (office: Office, demands: Demands) {
  history = history_of(office).filter(is_earlier)
  rules = fixrules.learn(history, cutoff, settings_of(demands)).rules()
  for action in model.all_actions() {
    expect scores_for(action, model.all_conditions(), rules, history, demands).is_empty()
  }
}

test "each rule is the best for its action, at its place" (office: Office, demands: Demands) {
  history = history_of(office).filter(is_earlier)
  report = fixrules.learn(history, cutoff, settings_of(demands))
  rules = report.rules()
  for at, rule in rules {
    lookups = model.all_conditions().filter(condition => {
      rule.action is :replace(field, _)
        and condition.field == field
        and condition.test is :equals(_)
    })

    var rivals =
      scores_for(rule.action, lookups, rules[..at], history, Demands { ..demands, length: 1 })
    if rivals.is_empty() {
      rivals = scores_for(rule.action, model.all_conditions(), rules[..at], history, demands)
    }

    tally = report.proposals[at].earlier
    score = Score {
      net: tally.successes.size - tally.mistakes.size,
      length: rule.when.size + Int(rule.unless is not none),
    }

    expect rivals.has(score)
    expect rivals.all(rival => rival.net * score.length <= score.net * rival.length)
  }
}
