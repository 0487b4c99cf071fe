// Takes the rules that the user has turned down out of the search's list. Their records pass to the
// rules after them, so each of those has to be good enough at its new place.

part proofs/sifting

import ./grounds { has_grounds, is_grounded }
import ./history { Review }
import ./replay { is_right, reviewer_agrees }
import ./rules { Action, Rule, fires }
import ./settings { Settings }
import ./sieve { Sieve }

// Returns the rules that stay. They're judged from the top, each after those that have stayed.
pub fn sift(proposed: [Rule], reviews: [Review], settings: Settings) -> List<Rule> {
  spec has_match = proposed.any(rule => settings.is_against(rule))

  claim every rule in result { not settings.is_against(rule) }
  claim is_drawn_from(result, proposed)
  claim result == if has_match { staying(proposed, reviews, settings) } else { proposed }

  if not proposed.any(rule => settings.turns_down(rule)) { return proposed }

  // Thousands of rules may rely on one, so the list isn't replayed for each that goes. Instead,
  // each review has the places in `kept` of the rules that change it.
  var kept = List<Rule>(), changed_by = List.filled(reviews.size, List<Size>())
  for at, rows_alone in rows_changed_alone(proposed, reviews) {
    invariant every each in kept { not settings.is_against(each) }
    invariant is_drawn_from(kept, proposed[..at])
    invariant kept == staying(proposed[..at], reviews, settings)
    invariant are_changes(changed_by, kept, reviews)

    rule = proposed[at]
    if settings.turns_down(rule) { continue }

    rows = rows_alone.filter(row => {
      not changed_by[row].any(place => kept[place].action.overlaps(rule.action))
    })

    prove rows == free_rows(changed_by, kept, rule, reviews, reviews.size)
    proof free_rows_fire(changed_by, kept, rule, reviews, reviews.size)
    if not holds_up(rule.action, rows.map(row => reviews[row]), settings) { continue }

    spec so_far = changed_by
    note_changes(edit changed_by, rows, kept.size)
    proof one_more_rule(so_far, changed_by, rows, kept, rule, reviews)
    kept.push(rule)
  }

  kept
}

fn note_changes(edit changed_by: [List<Size>], rows: [Size], place: Size) {
  claim gains_place(old changed_by, changed_by, rows, place)

  for done, row in rows {
    invariant gains_place(old changed_by, changed_by, rows[..done], place)

    changed_by[row].push(place)
  }
}

// For each rule, returns the positions of the reviews that it would change as the only one.
fn rows_changed_alone(rules: [Rule], reviews: [Review]) -> List<List<Size>> {
  claim result.size == rules.size
  claim every at in 0..rules.size { result[at] == rows_for(rules[at], reviews, reviews.size) }

  sieve = Sieve(rules)
  var rows = List.filled(rules.size, List<Size>())
  for row, review in reviews {
    invariant every each in 0..rules.size { rows[each] == rows_for(rules[each], reviews, row) }

    for at, is_candidate in sieve.candidates(rules, review.before) {
      invariant every each in 0..at { rows[each] == rows_for(rules[each], reviews, row + 1) }
      invariant every each in at..rules.size { rows[each] == rows_for(rules[each], reviews, row) }

      if is_candidate and rules[at].would_change(review.before) { rows[at].push(row) }
    }
  }

  rows
}

// A rule that's accepted is right more often than wrong, so it also saves more edits than it adds.
fn holds_up(action: Action, changed: [Review], settings: Settings) -> Bool {
  claim result == is_good_on(action, changed, settings)

  successes = changed.filter(review => is_right(action, review))
  settings.accepts(successes.size, changed.size - successes.size)
    and has_grounds(action, successes, settings.min_support)
}

// The claims above are written in terms of these definitions.

// A rule stays unless it's turned down, or isn't good enough after those above it that stay.
spec fn staying(proposed: [Rule], reviews: [Review], settings: Settings) -> [Rule] {
  decreases proposed.size

  rule = proposed.last() else return []
  above = staying(proposed[..proposed.size - 1], reviews, settings)
  changed = reviews.filter(review => fires(above + [rule], above.size, review.before))
  stays = not settings.is_against(rule) and is_good_on(rule.action, changed, settings)
  if stays { above + [rule] } else { above }
}

spec fn is_good_on(action: Action, changed: [Review], settings: Settings) -> Bool {
  successes = changed.filter(review => reviewer_agrees(action, review))
  settings.is_met_by(successes.size, changed.size - successes.size)
    and is_grounded(action, successes, settings.min_support)
}

// Whether `few` is what's left of `all` after taking out any number of rules, and moving none.
pub spec fn is_drawn_from(few: [Rule], all: [Rule]) -> Bool {
  decreases all.size

  last = all.last() else return few.is_empty()
  rest = all[..all.size - 1]
  is_drawn_from(few, rest) or (few.last() == last and is_drawn_from(few[..few.size - 1], rest))
}
