// Correction rules, and what it means to run a list of them.

import json { Json }
import ./conditions { Condition }
import ./records { Record, value_of }
import ./wording { named, quoted }

pub type Action = replace(field: Text, value: Text) | clear(Text) | swap(Text, Text)
pub Action is Json

// It matches a record that meets all of `when`, and doesn't meet `unless`.
pub data Rule { when: List<Condition>, action: Action, unless: Condition? = none }
pub Rule is Json

// Returns the fields that the action writes.
pub fn Action.fields(self) -> List<Text> {
  match self {
    :replace(field, _) | :clear(field) => [field]
    :swap(a, b) => [a, b]
  }
}

pub fn Action.overlaps(self, other: Action) -> Bool {
  match self {
    :replace(field, _) | :clear(field) => other.writes(field)
    :swap(a, b) => other.writes(a) or other.writes(b)
  }
}

pub fn Action.writes(self, name: Str) -> Bool {
  match self {
    :replace(field, _) | :clear(field) => name == field
    :swap(a, b) => name == a or name == b
  }
}

// Returns what the action would put in a field that it writes.
pub fn Action.new_value(self, record: Record, field: Str) -> Str {
  match self {
    :replace(_, value) => value
    :clear(_) => ""
    :swap(a, b) => if field == a { value_of(record, b) } else { value_of(record, a) }
  }
}

fn Action.would_change(self, record: Record) -> Bool {
  match self {
    :replace(field, value) => value_of(record, field) != value
    :clear(field) => value_of(record, field) != ""
    :swap(a, b) => value_of(record, a) != value_of(record, b)
  }
}

// Whether the rule would change the record, if it were the only rule.
pub fn Rule.would_change(self, record: Record) -> Bool {
  @when.all(condition => condition.holds(record))
    and not (@unless is some(exception) and exception.holds(record))
    and @action.would_change(record)
}

// Says which rules change a record when the list is run in order. Every rule reads the record as it
// arrived, and is skipped if an earlier one has changed one of its fields.
pub fn firings(rules: [Rule], record: Record) -> List<Bool> {
  var fired = List<Bool>()
  for rule in rules {
    fired.push(rule.would_change(record) and not is_blocked(rule, rules, fired))
  }

  fired
}

fn is_blocked(rule: Rule, rules: [Rule], fired: [Bool]) -> Bool {
  for earlier, did_fire in fired {
    if did_fire and rules[earlier].action.overlaps(rule.action) { return true }
  }

  false
}

// Returns the record as the list leaves it.
pub fn apply(rules: [Rule], record: Record) -> Record {
  var fixed = copy record
  for at, did_fire in firings(rules, record) {
    if not did_fire { continue }
    action = rules[at].action
    for field in action.fields() { fixed[field] = action.new_value(record, field) }
  }

  fixed
}

Action is Shown {
  fn text(self) -> Text {
    match self {
      :replace(field, value) => "set {named(field)} to {quoted(value)}"
      :clear(field) => "clear {named(field)}"
      :swap(a, b) => "swap {named(a)} with {named(b)}"
    }
  }
}

Rule is Shown {
  fn text(self) -> Text {
    conditions = @when.map(condition => condition.text()).join(" and ")
    start = if @when.is_empty() { "Always" } else { "When {conditions}," }
    end = if @unless is some(exception) { ", unless {exception}" } else { "" }
    "{start} {@action}{end}."
  }
}
