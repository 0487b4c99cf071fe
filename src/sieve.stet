// Picks out the few rules of a long list that could match a record, without trying each of them.

import ./records { Record }
import ./rules { Rule, are_firings, firings_among }

// Most rules ask for an exact value, and can't match a record that has it in none of its fields.
pub type Sieve { needs_no_value: List<Bool>, places_by_value: Map<Text, List<Size>> }

pub fn Sieve.new(rules: [Rule]) -> Sieve {
  claim result.is_for(rules)

  var sieve = Sieve { needs_no_value: [], places_by_value: Map() }
  for at, rule in rules {
    invariant sieve.is_for(rules[..at])

    needed = needed_value(rule)
    sieve.needs_no_value.push(needed is none)
    if needed is some(value) { sieve.places_by_value.get_or_insert(value, []).push(at) }
  }

  sieve
}

// Says which rules change the record when the list is run in order.
pub fn Sieve.firings(self, rules: [Rule], record: Record) -> List<Bool> {
  proved require @is_for(rules)

  claim are_firings(result, rules, record)

  firings_among(rules, @candidates(rules, record), record)
}

// Marks the rules that might change the record. The others wouldn't, even alone.
pub fn Sieve.candidates(self, rules: [Rule], record: Record) -> List<Bool> {
  proved require @is_for(rules)

  claim result.size == rules.size
  claim every at in 0..rules.size { result[at] or not rules[at].would_change(record) }

  var is_candidate = copy @needs_no_value
  for _, value in record {
    invariant every at in 0..rules.size { is_candidate[at] or not @needs_no_value[at] }
    invariant every name: Text {
      if record.has(name) and not _rest.has(name) and @places_by_value.has(record[name]) {
        every at in 0..rules.size {
          is_candidate[at] or not @places_by_value[record[name]].has(at)
        }
      }
    }

    mark(edit is_candidate, @places_by_value.get(value) else continue)
  }

  is_candidate
}

fn mark(edit is_marked: [Bool], places: [Size]) {
  claim every at in 0..is_marked.size { is_marked[at] == ((old is_marked)[at] or places.has(at)) }

  for at in places { is_marked[at] = true }
}

pub spec fn Sieve.is_for(self, rules: [Rule]) -> Bool {
  @needs_no_value.size == rules.size and every at in 0..rules.size {
    if needed_value(rules[at]) is some(value) {
      @places_by_value.has(value) and @places_by_value[value].has(at)
    } else {
      @needs_no_value[at]
    }
  }
}

// A blank doesn't count, since a missing field is blank too.
fn needed_value(rule: Rule) -> Str? {
  for condition in rule.when {
    if condition.test is :equals(value) and value != "" { return value }
  }

  none
}
