// Checks, by a replay, that a list's reworks and fills have the variety that they need, and that
// enough records need each joined action. It shares no counts with the search.

import ./history { Review }
import ./records { value_of }
import ./replay { is_right, reviewer_agrees }
import ./reworks { Rework, Step }
import ./rules { Action, Rule, fires }
import ./sieve { Sieve }

pub fn all_have_grounds(rules: [Rule], reviews: [Review], min_support: Int) -> Bool {
  claim result == are_grounded(rules, reviews, min_support)

  if not rules.any(rule => is_rework_or_fill(rule.action)) { return true }
  for at, successes in successes_by_rule(rules, reviews) {
    if not has_grounds(rules[at].action, successes, min_support) { return false }
  }

  true
}

fn is_rework_or_fill(action: Action) -> Bool { action is :rework(_, _) | :fill(_, _) }

fn successes_by_rule(rules: [Rule], reviews: [Review]) -> List<List<Review>> {
  claim result.size == rules.size
  claim every at in 0..rules.size { identical(result[at], successes_of(rules, at, reviews)) }

  sieve = Sieve(rules)
  var successes = List.filled(rules.size, List<Review>())
  for review in reviews {
    for at, did_fire in sieve.firings(rules, review.before) {
      if did_fire and is_right(rules[at].action, review) { successes[at].push(review) }
    }
  }

  successes
}

pub fn has_grounds(action: Action, successes: [Review], min_support: Int) -> Bool {
  claim result == is_grounded(action, successes, min_support)

  :rework(field, _) | :fill(field, _) = action else return true
  if count_values(field, successes) < max(min_support, 2) { return false }

  :rework(_, how) = action else return true
  second = how.then else return true
  successes.count(review => {
    not is_enough(how.first, field, review) and not is_enough(second, field, review)
  }) >= min_support
}

fn count_values(field: Str, reviews: [Review]) -> Size {
  claim result == values_left(field, reviews).size()

  var values = Set<Text>()
  for done, review in reviews {
    invariant values.size == values_left(field, reviews[..done]).size()
    invariant every value: Text {
      values.has(value) == values_left(field, reviews[..done]).has(value)
    }

    values.add(value_of(review.after, field))
  }

  values.size
}

fn is_enough(half: Step, field: Str, review: Review) -> Bool {
  claim result == gets_alone(half, field, review)

  Rework { first: half }.changed(value_of(review.before, field)) == value_of(review.after, field)
}

// The claims above are written in terms of these definitions.

pub spec fn are_grounded(rules: [Rule], reviews: [Review], min_support: Int) -> Bool {
  every at in 0..rules.size {
    is_grounded(rules[at].action, successes_of(rules, at, reviews), min_support)
  }
}

spec fn successes_of(rules: [Rule], at: Int, reviews: [Review]) -> [Review] {
  reviews.filter(
    review => fires(rules, at, review.before) and reviewer_agrees(rules[at].action, review)
  )
}

pub spec fn is_grounded(action: Action, successes: [Review], min_support: Int) -> Bool {
  :rework(field, _) | :fill(field, _) = action else return true
  variety = values_left(field, successes).size()
  if variety < min_support or variety < 2 { return false }

  :rework(_, how) = action else return true
  second = how.then else return true
  successes.count(review => {
    not gets_alone(how.first, field, review) and not gets_alone(second, field, review)
  }) >= min_support
}

spec fn values_left(field: Str, reviews: [Review]) -> SpecSet<Text> {
  last = reviews.last() else return SpecSet()
  values_left(field, reviews[..reviews.size - 1]).with_key(value_of(last.after, field))
}

spec fn gets_alone(half: Step, field: Str, review: Review) -> Bool {
  Rework { first: half }.changed(value_of(review.before, field)) is some(written)
    and written == value_of(review.after, field)
}
