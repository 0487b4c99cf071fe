// Compares the search with trying every rule that the model's world has.

import fixrules { Action, Entry, Rule }
import ./model
import ./offices { Demands, Office, cutoff, history_of, is_earlier, settings_of }
import ./rivals { Rival, acceptable, rival_of }
import ./typists { Typists }

// All that NOTES.md ranks a rule by. `on_other_fields` and `has_pattern` count its exception as a
// condition.
data Score {
  net: Int,  // Successes less mistakes, doubled for a swap.
  length: Int,
  mistakes: Int,
  has_exception: Bool,
  on_other_fields: Int,
  has_pattern: Bool,
  kind: (Int, Int, Int),  // Two patterns may rank differently, so this is only for rules with none.
}

fn score_of(rival: Rival, demands: Demands) -> Score {
  rule = rival.rule
  conditions = if rule.unless is some(exception) { rule.when + [exception] } else { rule.when }
  fields = model.fields_of(rule.action)
  (right, wrong) = (rival.here.right.count(), rival.here.wrong.count())
  has_pattern = conditions.any(condition => condition.test is not :equals(_))
  Score {
    net: (right - wrong) * fields.size,
    length: conditions.size + Int(rival.is_fallback(demands)),
    mistakes: wrong,
    has_exception: rule.unless is not none,
    on_other_fields: conditions.count(condition => not fields.has(condition.field)),
    has_pattern,
    kind: if has_pattern { (0, 0, 0) } else { kind_of(rule.action) },
  }
}

// Returns how many of the README's numbered actions it has, and their numbers.
fn kind_of(action: Action) -> (Int, Int, Int) {
  if action is :fill(_, _) { return (1, 8, 0) }
  :rework(_, how) = action else return (0, 0, 0)
  first = model.order_of(how.first).0
  if how.then is some(step) { (2, first, model.order_of(step).0) } else { (1, first, 0) }
}

fn Score.beats(self, other: Score) -> Bool {
  margin = @net * max(other.length, 1) - other.net * max(@length, 1)
  margin > 0 or (margin == 0 and @flaws() < other.flaws())
}

fn Score.flaws(self) -> (Int, Int, Bool, Int, Bool, (Int, Int, Int)) {
  (@length, @mistakes, @has_exception, @on_other_fields, @has_pattern, @kind)
}

test "no acceptable rule could be added to the list" (office: Office, demands: Demands) {
  expect_none_left(history_of(office).filter(is_earlier), model.all_actions(), demands)
}

test "no acceptable rework could be added to the list" (staff: Typists, demands: Demands) {
  history = typists.history_of(staff)
  expect_none_left(history, typists.actions_in(history, demands.support), demands)
}

fn expect_none_left(history: [Entry], actions: [Action], demands: Demands) {
  rules = fixrules.learn(history, cutoff, settings_of(demands)).rules()
  for action in actions {
    expect acceptable(action, rules, history, demands).map(rival => rival.rule) == []
  }
}

fn is_plain_replacement(rival: Rival, demands: Demands) -> Bool {
  rival.rule.action is :replace(_, _)
    and model.asks_only_for_own_value(rival.rule)
    and not rival.is_fallback(demands)
}

// Returns the rules that compete for an action. If a plain replacement of one known value is
// acceptable, no broader rule does.
fn rivals_for(action: Action, earlier: [Rule], history: [Entry], demands: Demands) -> List<Rival> {
  all = acceptable(action, earlier, history, demands)
  plain = all.filter(rival => is_plain_replacement(rival, demands))
  if plain.is_empty() { all } else { plain }
}

// Returns the rules that are at least as good as all of the others.
fn best_of(rivals: [Rival], demands: Demands) -> List<Rival> {
  scores = Set.of(rivals.map(rival => score_of(rival, demands)))
  best = scores.filter(score => not scores.any(other => other.beats(score)))
  rivals.filter(rival => best.has(score_of(rival, demands)))
}

// Whether the rule scores as the best rivals do, or else one of those has to wait.
fn is_in_turn(
  rule: Rule,
  rivals: [Rival],
  actions: [Action],
  earlier: [Rule],
  history: [Entry],
  demands: Demands,
) -> Bool {
  score = score_of(rival_of(earlier, rule, history), demands)
  best = best_of(rivals, demands)
  best.any(rival => score_of(rival, demands) == score)
    or best.any(rival => not rival.crowds_out(actions, earlier, history, demands).is_empty())
}

test "each rule is the best for its action, unless the best has to wait" (
  office: Office,
  demands: Demands,
) {
  expect_each_is_best(history_of(office).filter(is_earlier), model.all_actions(), demands)
}

test "each rework is the best for its action, unless the best has to wait" (
  staff: Typists,
  demands: Demands,
) {
  history = typists.history_of(staff)
  expect_each_is_best(history, typists.actions_in(history, demands.support), demands)
}

fn expect_each_is_best(history: [Entry], actions: [Action], demands: Demands) {
  rules = fixrules.learn(history, cutoff, settings_of(demands)).rules()
  for at, rule in rules {
    rivals = rivals_for(rule.action, rules[..at], history, demands)
    expect is_in_turn(rule, rivals, actions, rules[..at], history, demands)
  }
}

test "the first rule is the best of all, unless the best has to wait" (
  office: Office,
  demands: Demands,
) {
  expect_first_is_best(history_of(office).filter(is_earlier), model.all_actions(), demands)
}

test "the first rule is the best of all, with reworks" (staff: Typists, demands: Demands) {
  history = typists.history_of(staff)
  expect_first_is_best(history, typists.actions_in(history, demands.support), demands)
}

fn expect_first_is_best(history: [Entry], actions: [Action], demands: Demands) {
  first = fixrules.learn(history, cutoff, settings_of(demands)).rules().first() else return
  rivals = actions.flat_map(action => rivals_for(action, [], history, demands))
  expect is_in_turn(first, rivals, actions, [], history, demands)
}
