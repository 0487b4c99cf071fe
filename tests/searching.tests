// Compares the search with trying every rule that the model's world has.

import bitset { BitSet }
import fixrules { Action, Condition, Entry, Proposal, Rule }
import ./model
import ./offices { Demands, Office, cutoff, history_of, is_earlier, meets, settings_of }

// The positions of the records that a rule gets right and wrong.
data Effect { right: BitSet, wrong: BitSet }

// All that NOTES.md ranks a rule by. The last two count its exception as a condition.
data Score {
  net: Int = 0,  // Successes less mistakes.
  length: Int = 0,
  mistakes: Int = 0,
  has_exception: Bool = false,
  on_other_fields: Int = 0,
  has_pattern: Bool = false,
}

fn Score.with_condition(self, condition: Condition, action: Action) -> Score {
  is_on_changed_field = match action {
    :replace(field, _) | :clear(field) => condition.field == field
    :swap(a, b) => condition.field == a or condition.field == b
  }

  Score {
    ..self,
    length: @length + 1,
    on_other_fields: @on_other_fields + Int(not is_on_changed_field),
    has_pattern: @has_pattern or condition.test is not :equals(_),
  }
}

fn Score.with_counts(self, right: Int, wrong: Int) -> Score {
  Score { ..self, net: right - wrong, mistakes: wrong }
}

fn score_of(proposal: Proposal) -> Score {
  (rule, tally) = (proposal.rule, proposal.earlier)
  var score = Score { has_exception: rule.unless is not none }
  for condition in rule.when { score = score.with_condition(condition, rule.action) }
  if rule.unless is some(exception) { score = score.with_condition(exception, rule.action) }
  score.with_counts(tally.successes.size, tally.mistakes.size)
}

fn Score.beats(self, other: Score) -> Bool {
  lead = @net * other.length - other.net * @length
  lead > 0 or (lead == 0 and @flaws() < other.flaws())
}

fn Score.flaws(self) -> (Int, Int, Bool, Int, Bool) {
  (@length, @mistakes, @has_exception, @on_other_fields, @has_pattern)
}

fn positions(history: [Entry], is_in: fn(Entry) -> Bool) -> BitSet {
  var found = BitSet.new()
  for at, entry in history {
    if is_in(entry) { found.add(at) }
  }

  found
}

fn effect_of(earlier: [Rule], rule: Rule, history: [Entry]) -> Effect {
  tally = model.tally_after(earlier, rule, history)
  Effect {
    right: positions(history, entry => tally.successes.has(entry.id)),
    wrong: positions(history, entry => tally.mistakes.has(entry.id)),
  }
}

// An action, and each condition with the positions of the records that pass it.
data Choices { action: Action, conditions: List<(Condition, BitSet)>, demands: Demands }

// Adds the score of each acceptable rule that's made by adding conditions to the one so far.
fn add_scores(so_far: Score, effect: Effect, choices: Choices, edit scores: Set<Score>) {
  demands = choices.demands
  (right, wrong) = (effect.right.count(), effect.wrong.count())
  if right < demands.support { return }
  for (condition, set) in choices.conditions {
    score = so_far.with_condition(condition, choices.action)
    (right_in, wrong_in) = (effect.right.count_shared(set), effect.wrong.count_shared(set))
    if meets(demands, right_in, wrong_in) { scores.add(score.with_counts(right_in, wrong_in)) }

    // The same condition, as an exception.
    (right_out, wrong_out) = (right - right_in, wrong - wrong_in)
    if score.length > 1 and wrong_in >= demands.support and meets(demands, right_out, wrong_out) {
      scores.add(Score { ..score.with_counts(right_out, wrong_out), has_exception: true })
    }

    if score.length < demands.length {
      var narrowed = copy effect
      narrowed.right.retain_all(set)
      narrowed.wrong.retain_all(set)
      add_scores(score, narrowed, choices, edit scores)
    }
  }
}

fn is_ever_filled(field: Str, history: [Entry]) -> Bool {
  history.any(entry => {
    model.cell(entry.record, field) != ""
      or (model.approved_as(entry) is some(after) and model.cell(after, field) != "")
  })
}

fn scores_for(
  action: Action,
  conditions: [Condition],
  earlier: [Rule],
  history: [Entry],
  demands: Demands,
) -> Set<Score> {
  var scores = Set<Score>()
  effect = effect_of(earlier, Rule { when: [], action }, history)
  if effect.right.is_empty() { return scores }

  passing = conditions
    .filter(condition => is_ever_filled(condition.field, history))
    .map(condition => {
      (condition, positions(history, entry => model.passes(condition, entry.record)))
    })

  add_scores(Score {}, effect, Choices { action, conditions: passing, demands }, edit scores)
  scores
}

test "no acceptable rule could be added to the list" (office: Office, demands: Demands) {
  history = history_of(office).filter(is_earlier)
  rules = fixrules.learn(history, cutoff, settings_of(demands)).rules()
  for action in model.all_actions() {
    expect scores_for(action, model.all_conditions(), rules, history, demands).is_empty()
  }
}

// Returns the scores of the rules that compete for an action. If a plain replacement of one known
// value is acceptable, no broader rule does.
fn rivals_for(action: Action, earlier: [Rule], history: [Entry], demands: Demands) -> Set<Score> {
  lookups = model.all_conditions().filter(condition => {
    action is :replace(field, _) and condition.field == field and condition.test is :equals(_)
  })

  rivals = scores_for(action, lookups, earlier, history, Demands { ..demands, length: 1 })
  if not rivals.is_empty() { return rivals }
  scores_for(action, model.all_conditions(), earlier, history, demands)
}

test "each rule is the best for its action, at its place" (office: Office, demands: Demands) {
  history = history_of(office).filter(is_earlier)
  report = fixrules.learn(history, cutoff, settings_of(demands))
  rules = report.rules()
  for at, rule in rules {
    rivals = rivals_for(rule.action, rules[..at], history, demands)
    score = score_of(report.proposals[at])
    expect rivals.has(score)
    expect not rivals.any(rival => rival.beats(score))
  }
}

test "the first rule is the best for any action" (office: Office, demands: Demands) {
  history = history_of(office).filter(is_earlier)
  first = fixrules.learn(history, cutoff, settings_of(demands)).proposals.first() else return
  score = score_of(first).weighed_for(first.rule.action)
  for action in model.all_actions() {
    rivals = rivals_for(action, [], history, demands)
    expect not rivals.any(rival => rival.weighed_for(action).beats(score))
  }
}

// A swap saves two edits.
fn Score.weighed_for(self, action: Action) -> Score {
  Score { ..self, net: if action is :swap(_, _) { 2 * @net } else { @net } }
}
