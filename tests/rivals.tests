// Lists every rule that could take a place in a list, by trying all that the model's world has.

import bitset { BitSet }
import fixrules { Action, Condition, Entry, Rule }
import ./model
import ./offices { Demands, meets }

// The positions of the records that a rule gets right and wrong.
pub data Effect { right: BitSet, wrong: BitSet }

fn Effect.where_true(self, passing: BitSet) -> Effect {
  var narrowed = copy self
  narrowed.right.retain_all(passing)
  narrowed.wrong.retain_all(passing)
  narrowed
}

fn Effect.changes(self) -> Int { @right.count() + @wrong.count() }

// A rule, with what it does at its place in the list, and as the only rule.
pub data Rival { rule: Rule, here: Effect, alone: Effect }

pub fn rival_of(earlier: [Rule], rule: Rule, history: [Entry]) -> Rival {
  Rival { rule, here: effect_of(earlier, rule, history), alone: effect_of([], rule, history) }
}

pub fn Rival.is_fallback(self, demands: Demands) -> Bool {
  @alone.wrong.count() >= @here.wrong.count() + demands.support
}

fn Rival.narrowed_to(self, take rule: Rule, passing: BitSet) -> Rival {
  Rival { rule, here: @here.where_true(passing), alone: @alone.where_true(passing) }
}

fn positions(history: [Entry], is_in: fn(Entry) -> Bool) -> BitSet {
  var found = BitSet.new()
  for at, entry in history {
    if is_in(entry) { found.add(at) }
  }

  found
}

fn effect_of(earlier: [Rule], rule: Rule, history: [Entry]) -> Effect {
  tally = model.tally_after(earlier, rule, history)
  Effect {
    right: positions(history, entry => tally.successes.has(entry.id)),
    wrong: positions(history, entry => tally.mistakes.has(entry.id)),
  }
}

fn is_ever_filled(field: Str, history: [Entry]) -> Bool {
  history.any(entry => {
    model.cell(entry.record, field) != ""
      or (model.approved_as(entry) is some(after) and model.cell(after, field) != "")
  })
}

// A condition, with the positions of the records that pass it and of those that don't.
data Choice { condition: Condition, passing: BitSet, failing: BitSet }

// Returns the acceptable rules for the action, to go after the earlier ones.
pub fn acceptable(
  action: Action,
  earlier: [Rule],
  history: [Entry],
  demands: Demands,
) -> List<Rival> {
  var rivals = List<Rival>()
  always = rival_of(earlier, Rule { when: [], action }, history)
  if always.here.right.count() < demands.support { return rivals }

  choices = model
    .conditions_on(field => history.map(entry => model.cell(entry.record, field)))
    .filter(condition => is_ever_filled(condition.field, history))
    .map(condition => {
      passing = positions(history, entry => model.passes(condition, entry.record))
      Choice { condition, passing, failing: passing.complement(history.size) }
    })

  if model.is_rework_or_fill(action)
      and meets(demands, always.here.right.count(), always.here.wrong.count()) {
    rivals.push(always)
  }

  add_rivals(always, choices, 0, demands, edit rivals)
  rivals.retain(rival => rival.has_grounds(history, demands))
  if not demands.tests_for_luck { return rivals }

  by_condition = Map.of(choices, choice => (choice.condition, choice))
  rivals.filter(rival => {
    not is_padded(rival.rule, always.alone, by_condition)
      and model.is_more_than_luck(rival.rule, history.size, demands.accuracy, rule => {
        counts_within(always.alone, rule, by_condition)
      })
  })
}

pub fn Rival.has_grounds(self, history: [Entry], demands: Demands) -> Bool {
  not model.is_rework_or_fill(@rule.action)
    or model.has_grounds(@rule.action, @here.right.list().map(at => history[at]), demands.support)
}

fn has_enough_conditions(rule: Rule) -> Bool {
  model.is_rework_or_fill(rule.action) or not rule.when.is_empty()
}

// Whether a shorter rule that still has the conditions it needs changes the same records.
fn is_padded(rule: Rule, always: Effect, choices: Map<Condition, Choice>) -> Bool {
  counts = counts_within(always, rule, choices)
  model.shorter_rules(rule).any(shorter => {
    has_enough_conditions(shorter) and counts_within(always, shorter, choices) == counts
  })
}

fn counts_within(always: Effect, rule: Rule, choices: Map<Condition, Choice>) -> (Int, Int) {
  var effect = copy always
  for condition in rule.when { effect = effect.where_true(choices[condition].passing) }
  if rule.unless is some(exception) { effect = effect.where_true(choices[exception].failing) }
  (effect.right.count(), effect.wrong.count())
}

// Returns the acceptable rules that change fewer records, and would put enough of its mistakes
// right.
pub fn Rival.crowds_out(
  self,
  actions: [Action],
  earlier: [Rule],
  history: [Entry],
  demands: Demands,
) -> List<Rule> {
  if @here.wrong.count() < demands.support { return [] }
  fields = model.fields_of(@rule.action)
  actions
    .filter(action => model.fields_of(action).any(field => fields.has(field)))
    .flat_map(action => acceptable(action, earlier, history, demands))
    .filter(other => other.here.changes() < @here.changes())
    .filter(other => other.here.right.count_shared(@here.wrong) >= demands.support)
    .map(other => other.rule)
}

// Adds each rule that's made by giving this one an exception, or conditions from `next` on.
fn add_rivals(
  so_far: Rival,
  choices: [Choice],
  next: Size,
  demands: Demands,
  edit rivals: List<Rival>,
) {
  rule = so_far.rule
  if rule.when.size == demands.length { return }

  (right, wrong) = (so_far.here.right.count(), so_far.here.wrong.count())
  for at, choice in choices {
    right_in = so_far.here.right.count_shared(choice.passing)
    wrong_in = so_far.here.wrong.count_shared(choice.passing)
    if at >= next and right_in >= demands.support {
      longer =
        so_far.narrowed_to(Rule { ..rule, when: rule.when + [choice.condition] }, choice.passing)
      if meets(demands, right_in, wrong_in) { rivals.push(longer) }
      add_rivals(longer, choices, at + 1, demands, edit rivals)
    }

    can_be_exception = has_enough_conditions(rule) and wrong_in >= demands.support
    if can_be_exception and meets(demands, right - right_in, wrong - wrong_in) {
      rivals.push(so_far.narrowed_to(Rule { ..rule, unless: choice.condition }, choice.failing))
    }
  }
}
