// Takes the rules that the user has turned down out of the search's list. Their records pass to the
// rules after them, so each of those has to be good enough at its new place.

import ./grounds { has_grounds }
import ./history { Review }
import ./replay { is_right }
import ./rules { Action, Rule }
import ./settings { Settings }
import ./sieve { Sieve }

// Returns the rules that stay. They're judged from the top, each after those that have stayed.
pub fn sift(proposed: [Rule], reviews: [Review], settings: Settings) -> List<Rule> {
  claim every rule in result { not settings.is_against(rule) }
  claim is_drawn_from(result, proposed)
  claim if not proposed.any(rule => settings.is_against(rule)) { result == proposed }

  if not proposed.any(rule => settings.turns_down(rule)) { return proposed }

  // Thousands of rules may rely on one, so the list isn't replayed for each that goes. Instead,
  // each review has the places in `kept` of the rules that change it.
  var kept = List<Rule>(), changed_by = List.filled(reviews.size, List<Size>())
  for at, rows_alone in rows_changed_alone(proposed, reviews) {
    invariant every each in kept { not settings.is_against(each) }
    invariant is_drawn_from(kept, proposed[..at])

    rule = proposed[at]
    if settings.turns_down(rule) { continue }

    rows = rows_alone.filter(row => {
      not changed_by[row].any(place => kept[place].action.overlaps(rule.action))
    })

    if not holds_up(rule.action, rows.map(row => reviews[row]), settings) { continue }
    for row in rows { changed_by[row].push(kept.size) }
    kept.push(rule)
  }

  kept
}

// For each rule, returns the positions of the reviews that it would change as the only one.
fn rows_changed_alone(rules: [Rule], reviews: [Review]) -> List<List<Size>> {
  claim result.size == rules.size

  sieve = Sieve(rules)
  var rows = List.filled(rules.size, List<Size>())
  for row, review in reviews {
    for at, is_candidate in sieve.candidates(rules, review.before) {
      if is_candidate and rules[at].would_change(review.before) { rows[at].push(row) }
    }
  }

  rows
}

// A rule that's accepted is right more often than wrong, so it also saves more edits than it adds.
fn holds_up(action: Action, changed: [Review], settings: Settings) -> Bool {
  successes = changed.filter(review => is_right(action, review))
  settings.accepts(successes.size, changed.size - successes.size)
    and has_grounds(action, successes, settings.min_support)
}

// The claims above are written in terms of these definitions.

// Whether `few` is what's left of `all` after taking out any number of rules, and moving none.
pub spec fn is_drawn_from(few: [Rule], all: [Rule]) -> Bool {
  decreases all.size

  last = all.last() else return few.is_empty()
  rest = all[..all.size - 1]
  is_drawn_from(few, rest) or (few.last() == last and is_drawn_from(few[..few.size - 1], rest))
}
