// A rule can be right about its own field and still do harm. If reviewers moved the value that it
// overwrites, and the list doesn't, that value is gone.

import ./history { Review }
import ./records { Record, value_of }
import ./rules { Rule, apply_fired, are_firings, fires }

// `fired` says which of the rules change the record, and the one at this place is among them.
pub fn loses_value(rules: [Rule], fired: [Bool], at: Size, review: Review) -> Bool {
  proved require are_firings(fired, rules, review.before)
  proved require at < rules.size and fired[at]

  claim result == loses(rules, at, review)

  rules[at].action.fields().any(field => {
    value = value_of(review.before, field)
    value != "" and was_moved(value, review) and not is_kept(value, rules, fired, review.before)
  })
}

fn was_moved(value: Str, review: Review) -> Bool {
  proved require value.size > 0

  claim result == is_moved(value, review)

  review.after.any((other, wanted) => wanted == value and value_of(review.before, other) != value)
}

fn is_kept(value: Str, rules: [Rule], fired: [Bool], record: Record) -> Bool {
  proved require value.size > 0, are_firings(fired, rules, record)

  claim result == any holder: Text { ends_with(value, holder, rules, record) }

  apply_fired(rules, fired, record).any((_, held) => held == value)
}

// The claims above are written in terms of these definitions.

// Whether the rule at this place loses a value in the review.
pub spec fn loses(rules: [Rule], at: Int, review: Review) -> Bool {
  opaque

  fires(rules, at, review.before) and any field: Text {
    value = value_of(review.before, field)
    rules[at].action.names(field)
      and value.size > 0
      and is_moved(value, review)
      and not any holder: Text { ends_with(value, holder, rules, review.before) }
  }
}

// The field that the reviewer changed to the value can't be the one that arrived with it.
spec fn is_moved(value: Str, review: Review) -> Bool {
  any other: Text {
    value_of(review.before, other) != value and value_of(review.after, other) == value
  }
}

// Whether the field has the value once the whole list has run.
spec fn ends_with(value: Str, field: Str, rules: [Rule], record: Record) -> Bool {
  is_written = any at in 0..rules.size {
    fires(rules, at, record) and rules[at].action.names(field)
  }

  if not is_written { return value_of(record, field) == value }
  any at in 0..rules.size {
    fires(rules, at, record)
      and rules[at].action.names(field)
      and rules[at].action.new_value(record, field) == value
  }
}
