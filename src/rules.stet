// Correction rules, and what it means to run a list of them.

import json { Json }
import ./conditions { Condition }
import ./records { Record, value_of }
import ./reworks { Rework }
import ./wording { named, quoted }

pub type Action =
  | replace(field: Text, value: Text)
  | clear(Text)
  | swap(Text, Text)
  | rework(field: Text, how: Rework)
  | fill(field: Text, source: Text)  // Copies the source, but only into a blank field.

pub Action is Json

// It matches a record that meets all of `when`, and doesn't meet `unless`.
pub data Rule { when: List<Condition>, action: Action, unless: Condition? = none }
pub Rule is Json

// The order of the conditions doesn't matter, and nor does that of a swap's fields.
pub fn Rule.is_same_as(self, other: Rule) -> Bool {
  claim result == are_same(self, other)

  @action.is_same_as(other.action)
    and @unless == other.unless
    and @when.all(condition => other.when.has(condition))
    and other.when.all(condition => @when.has(condition))
}

fn Action.is_same_as(self, other: Action) -> Bool {
  self == other or (self is :swap(a, b) and other is :swap(c, d) and a == d and b == c)
}

// The same thing, as a definition for claims.
pub spec fn are_same(one: Rule, other: Rule) -> Bool {
  has_same_action = match one.action {
    :swap(a, b) => other.action == :swap(a, b) or other.action == :swap(b, a)
    else => other.action == one.action
  }

  has_same_action
    and one.unless == other.unless
    and every condition: Condition { one.when.has(condition) == other.when.has(condition) }
}

// Returns the fields that the action writes.
pub fn Action.fields(self) -> List<Text> {
  match self {
    :replace(field, _) | :clear(field) | :rework(field, _) | :fill(field, _) => [field]
    :swap(a, b) => [a, b]
  }
}

pub fn Action.overlaps(self, other: Action) -> Bool {
  claim result == any field: Text { @names(field) and other.names(field) }

  match self {
    :replace(field, _) | :clear(field) | :rework(field, _) | :fill(field, _) => other.writes(field)
    :swap(a, b) => other.writes(a) or other.writes(b)
  }
}

pub fn Action.writes(self, name: Str) -> Bool {
  claim result == @names(name)

  match self {
    :replace(field, _) | :clear(field) | :rework(field, _) | :fill(field, _) => name == field
    :swap(a, b) => name == a or name == b
  }
}

// The same thing, as a definition for claims.
pub spec fn Action.names(self, name: Str) -> Bool {
  match self {
    :replace(field, _) => name == field
    :clear(field) => name == field
    :swap(a, b) => name == a or name == b
    :rework(field, _) => name == field
    :fill(field, _) => name == field
  }
}

// Returns what the action would leave in a field that it writes.
pub fn Action.new_value(self, record: Record, field: Str) -> Text {
  claim match self {
    :replace(_, value) => result == value
    :clear(_) => result.size == 0
    :swap(a, b) => (field != a or result == value_of(record, b))
      and (field != b or result == value_of(record, a))
    :rework(name, how) => result == reworked(record, name, how)
    :fill(name, source) => result == filled_in(record, name, source)
  }

  match self {
    :replace(_, value) => value
    :clear(_) => ""
    :swap(a, b) => if field == a { value_of(record, b) } else { value_of(record, a) }
    :rework(name, how) => how.changed(value_of(record, name)) else value_of(record, name)
    :fill(name, source) =>
      value_of(record, if value_of(record, name) == "" { source } else { name })
  }
}

pub spec fn reworked(record: Record, field: Str, how: Rework) -> Str {
  if how.changed(value_of(record, field)) is some(text) { text } else { value_of(record, field) }
}

pub spec fn filled_in(record: Record, field: Str, source: Str) -> Str {
  if value_of(record, field).size > 0 { value_of(record, field) } else { value_of(record, source) }
}

fn Action.would_change(self, record: Record) -> Bool {
  claim result == any field: Text {
    @names(field) and @new_value(record, field) != value_of(record, field)
  }

  match self {
    :replace(field, value) => value_of(record, field) != value
    :clear(field) => value_of(record, field) != ""
    :swap(a, b) => value_of(record, a) != value_of(record, b)
    :rework(field, how) => how.changed(value_of(record, field)) is not none
    :fill(field, source) => value_of(record, field) == "" and value_of(record, source) != ""
  }
}

// Whether the rule would change the record, if it were the only rule.
pub fn Rule.would_change(self, record: Record) -> Bool {
  claim result == (@matches(record) and @action.would_change(record))

  @when.all(condition => condition.holds(record))
    and not (@unless is some(exception) and exception.holds(record))
    and @action.would_change(record)
}

spec fn Rule.matches(self, record: Record) -> Bool {
  if @unless is some(exception) and exception.is_true_of(record) { return false }
  every condition in @when { condition.is_true_of(record) }
}

// Says which rules change a record when the list is run in order. Every rule reads the record as it
// arrived, and is skipped if an earlier one has changed one of its fields.
pub fn firings(rules: [Rule], record: Record) -> List<Bool> {
  claim are_firings(result, rules, record)

  firings_among(rules, List.filled(rules.size, true), record)
}

// The same, for a caller that knows some of the rules to leave the record alone.
pub fn firings_among(rules: [Rule], is_candidate: [Bool], record: Record) -> List<Bool> {
  proved require is_candidate.size == rules.size
  proved require every at in 0..rules.size {
    is_candidate[at] or not rules[at].would_change(record)
  }

  claim are_firings(result, rules, record)

  var fired = List<Bool>()
  for done, rule in rules {
    // The prover can find this by itself. It's here to show how the loop follows the definition.
    invariant fired.size == done and every at in 0..done { fired[at] == fires(rules, at, record) }

    fired.push(
      is_candidate[done] and rule.would_change(record) and not is_blocked(rule, rules, fired)
    )
  }

  fired
}

pub spec fn are_firings(fired: [Bool], rules: [Rule], record: Record) -> Bool {
  fired.size == rules.size and every at in 0..rules.size { fired[at] == fires(rules, at, record) }
}

// Whether a rule changes the record, as a definition for claims.
pub spec fn fires(rules: [Rule], at: Int, record: Record) -> Bool {
  decreases at

  0 <= at < rules.size and rules[at].would_change(record) and not any earlier in 0..at {
    fires(rules, earlier, record) and rules[earlier].action.overlaps(rules[at].action)
  }
}

fn is_blocked(rule: Rule, rules: [Rule], fired: [Bool]) -> Bool {
  require fired.size <= rules.size

  claim result == any earlier in 0..fired.size {
    fired[earlier] and rules[earlier].action.overlaps(rule.action)
  }

  for earlier, did_fire in fired {
    if did_fire and rules[earlier].action.overlaps(rule.action) { return true }
  }

  false
}

// Returns the record as the list leaves it.
pub fn apply(rules: [Rule], record: Record) -> Record {
  claim is_result_of(result, rules, rules.size, record)

  apply_fired(rules, firings(rules, record), record)
}

// The same, for a caller that already has the firings.
pub fn apply_fired(rules: [Rule], fired: [Bool], record: Record) -> Record {
  proved require are_firings(fired, rules, record)

  claim is_result_of(result, rules, rules.size, record)

  var fixed = copy record
  for at, did_fire in fired {
    invariant is_result_of(fixed, rules, at, record)

    if did_fire { rules[at].action.carry_out(record, edit fixed) }
  }

  fixed
}

// Of the first `count` rules, each that fires has its values in `fixed`. Nothing else has changed.
pub spec fn is_result_of(fixed: Record, rules: [Rule], count: Int, record: Record) -> Bool {
  every field: Text {
    (fixed.get(field) == record.get(field)
        or any at in 0..count { fires(rules, at, record) and rules[at].action.writes(field) })
      and every at in 0..count {
        if fires(rules, at, record) and rules[at].action.writes(field) {
          value_of(fixed, field) == rules[at].action.new_value(record, field)
        }
      }
  }
}

fn Action.carry_out(self, record: Record, edit fixed: Record) {
  claim every field: Text {
    if @writes(field) {
      value_of(fixed, field) == @new_value(record, field)
    } else {
      fixed.get(field) == (old fixed).get(field)
    }
  }

  match self {
    :replace(field, value) => fixed[field] = value
    :clear(field) => fixed[field] = ""
    :swap(a, b) => {
      fixed[a] = value_of(record, b)
      fixed[b] = value_of(record, a)
    }
    :rework(field, _) | :fill(field, _) => fixed[field] = @new_value(record, field)
  }
}

Action is Shown {
  fn text(self) -> Text {
    match self {
      :replace(field, value) => "set {named(field)} to {quoted(value)}"
      :clear(field) => "clear {named(field)}"
      :swap(a, b) => "swap {named(a)} with {named(b)}"
      :rework(field, how) => how.phrase(field)
      :fill(field, source) => "fill in {named(field)} from {named(source)}"
    }
  }
}

Rule is Shown {
  fn text(self) -> Text {
    conditions = @when.map(condition => condition.text()).join(" and ")
    start = if @when.is_empty() { "Always" } else { "When {conditions}," }
    end = if @unless is some(exception) { ", unless {exception}" } else { "" }
    "{start} {@action}{end}."
  }
}
