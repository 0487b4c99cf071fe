// Runs a list of rules over reviews, and counts what each rule did. Every count that a user sees
// comes from here, and none from the search.

part proofs/replay

import ./history { Review }
import ./losses { loses, loses_value }
import ./records { are_alike, differences, unlike_fields, value_of }
import ./rules { Action, Rule, apply_fired, filled_in, fires, is_result_of, reworked }
import ./sieve { Sieve }
import ./wording { named }

// What one rule did at its place in the list. The lists hold ids, in the history's order.
pub data Tally {
  successes: List<Text> = [],  // Every field that it wrote is as the reviewer left it.
  mistakes: List<Text> = [],  // These are all the other records that it changed.
  overreaches: List<Text> = [],  // These are the mistakes on records that were approved unchanged.
  edits_saved: Int = 0,  // Fields that it put right, less those that were right until it ran.

  // These are the records in which it overwrote a value that the reviewer moved to another field,
  // and which the whole list leaves in none. Each is also a success or a mistake.
  losses: List<Text> = [],
}

// What the whole list did. An edit is a change to one field of one record.
pub data Totals {
  reviews: Int = 0,
  corrected: Int = 0,  // Reviews that changed something. The others are approvals.
  finished: Int = 0,   // Corrected records that the rules leave with nothing more to fix.
  spoiled: Int = 0,    // Approved records that the rules change.
  edits_made: Int = 0,
  edits_left: Int = 0,  // What reviewers would have to do after the rules, including repairs.
}

// How many records a rule gets right and wrong.
pub data Counts { successes: Size = 0, mistakes: Size = 0 }

// There's a tally for each rule, in the same order.
pub data Measurement { tallies: List<Tally>, totals: Totals }

pub fn measure(rules: [Rule], reviews: [Review]) -> Measurement {
  claim are_exact(result.tallies, rules, reviews)
  claim are_exact_totals(result.totals, rules, reviews)
  claim owns_up(result.totals, result.tallies, rules, reviews)

  tallies = tally_rules(rules, reviews)
  proof savings_add_up(tallies, rules, reviews)
  prove every review in reviews {
    (made_in(review) == 0 and left_in(review, rules) > 0) == is_approved_and_changed(review, rules)
  } by {
    any_change_spoils(rules, review)
  }

  Measurement { tallies, totals: total_up(rules, reviews) }
}

fn tally_rules(rules: [Rule], reviews: [Review]) -> List<Tally> {
  claim are_exact(result, rules, reviews)

  sieve = Sieve(rules)
  var tallies = List.filled(rules.size, Tally {})
  for done, review in reviews {
    // The prover can find this by itself. It's here to show what the inner loop moves forward.
    invariant are_exact(tallies, rules, reviews[..done])

    fired = sieve.firings(rules, review.before)
    for next, did_fire in fired {
      invariant every at in 0..next { is_exact(tallies[at], rules, at, reviews[..done + 1]) }
      invariant every at in next..rules.size { is_exact(tallies[at], rules, at, reviews[..done]) }

      spec so_far = tallies[next]
      if did_fire {
        is_loss = loses_value(rules, fired, next, review)
        tallies[next].count_change(rules[next].action, review, is_loss)
      }

      proof one_more_review(so_far, tallies[next], rules, next, reviews, done)
    }
  }

  tallies
}

// Counts what each rule would do if it were the only one.
pub fn count_each_alone(rules: [Rule], reviews: [Review]) -> List<Counts> {
  claim result.size == rules.size
  claim every at in 0..rules.size { are_counts_alone(result[at], rules[at], reviews) }

  sieve = Sieve(rules)
  var counts = List.filled(rules.size, Counts {})
  for done, review in reviews {
    // The prover can find this by itself. It's here to show what each review adds to.
    invariant every at in 0..rules.size { are_counts_alone(counts[at], rules[at], reviews[..done]) }

    for next, is_candidate in sieve.candidates(rules, review.before) {
      if not is_candidate or not rules[next].would_change(review.before) { continue }
      if is_right(rules[next].action, review) {
        counts[next].successes += 1
      } else {
        counts[next].mistakes += 1
      }
    }
  }

  counts
}

fn Tally.count_change(edit self, action: Action, review: Review, is_loss: Bool) {
  claim adds_change(old self, self, action, review, is_loss)

  if is_right(action, review) {
    @successes.push(review.id)
  } else {
    @mistakes.push(review.id)
    if is_approval(review) { @overreaches.push(review.id) }
  }

  @edits_saved += edits_saved(action, review)
  if is_loss { @losses.push(review.id) }
}

fn is_approval(review: Review) -> Bool {
  claim result == are_alike(review.before, review.after)

  differences(review.before, review.after).is_empty()
}

pub fn is_right(action: Action, review: Review) -> Bool {
  claim result == reviewer_agrees(action, review)

  action.fields().all(field => {
    action.new_value(review.before, field) == value_of(review.after, field)
  })
}

fn edits_saved(action: Action, review: Review) -> Int {
  claim result == saving(action, review)

  action.fields().sum(field => {
    wanted = value_of(review.after, field)
    Int(action.new_value(review.before, field) == wanted)
      - Int(value_of(review.before, field) == wanted)
  })
}

fn total_up(rules: [Rule], reviews: [Review]) -> Totals {
  claim are_exact_totals(result, rules, reviews)

  sieve = Sieve(rules)
  var totals = Totals {}
  for done, review in reviews {
    invariant are_exact_totals(totals, rules, reviews[..done])

    made = differences(review.before, review.after).size
    left = edits_left(rules, sieve, review)
    totals.reviews += 1
    totals.edits_made += made
    totals.edits_left += left
    if made > 0 { totals.corrected += 1 }
    if made > 0 and left == 0 { totals.finished += 1 }
    if made == 0 and left > 0 { totals.spoiled += 1 }
  }

  totals
}

fn edits_left(rules: [Rule], sieve: Sieve, review: Review) -> Int {
  proved require sieve.is_for(rules)

  claim result == left_in(review, rules)

  fixed = apply_fired(rules, sieve.firings(rules, review.before), review.before)
  prove unlike_fields(fixed, review.after) == left_to_fix(rules, rules.size, review) by {
    each_field_is_left_as_written(rules, rules.size, review)
  }

  differences(fixed, review.after).size
}

// The claims above are written in terms of these definitions.

pub spec fn are_exact(tallies: [Tally], rules: [Rule], reviews: [Review]) -> Bool {
  tallies.size == rules.size
    and every at in 0..rules.size { is_exact(tallies[at], rules, at, reviews) }
}

pub spec fn is_exact(tally: Tally, rules: [Rule], at: Int, reviews: [Review]) -> Bool {
  if not (0 <= at < rules.size) { return false }
  action = rules[at].action
  changed = reviews.filter(review => fires(rules, at, review.before))
  right = changed.filter(review => reviewer_agrees(action, review))
  wrong = changed.filter(review => not reviewer_agrees(action, review))

  // This doesn't ask whether the rule was right, since it can't be on an approved record.
  approved = changed.filter(review => are_alike(review.before, review.after))

  tally.successes == right.map(review => review.id)
    and tally.mistakes == wrong.map(review => review.id)
    and tally.overreaches == approved.map(review => review.id)
    and tally.edits_saved == changed.sum(review => saving(action, review))
    and tally.losses == reviews.filter(review => loses(rules, at, review)).map(review => review.id)
}

pub spec fn are_counts_alone(counts: Counts, rule: Rule, reviews: [Review]) -> Bool {
  counts.successes == successes_alone(rule, reviews)
    and counts.mistakes == mistakes_alone(rule, reviews)
}

spec fn successes_alone(rule: Rule, reviews: [Review]) -> Int {
  reviews.count(review => rule.would_change(review.before) and reviewer_agrees(rule.action, review))
}

pub spec fn mistakes_alone(rule: Rule, reviews: [Review]) -> Int {
  reviews.count(review => {
    rule.would_change(review.before) and not reviewer_agrees(rule.action, review)
  })
}

pub spec fn reviewer_agrees(action: Action, review: Review) -> Bool {
  match action {
    :replace(field, value) => value_of(review.after, field) == value
    :clear(field) => value_of(review.after, field) == ""
    :swap(a, b) => value_of(review.after, a) == value_of(review.before, b)
      and value_of(review.after, b) == value_of(review.before, a)
    :rework(field, how) => value_of(review.after, field) == reworked(review.before, field, how)
    :fill(field, source) => value_of(review.after, field) == filled_in(review.before, field, source)
  }
}

spec fn saving(action: Action, review: Review) -> Int {
  match action {
    :replace(field, value) => saving_in(field, value, review)
    :clear(field) => saving_in(field, "", review)
    :swap(a, b) => saving_in(a, value_of(review.before, b), review)
      + saving_in(b, value_of(review.before, a), review)
    :rework(field, how) => saving_in(field, reworked(review.before, field, how), review)
    :fill(field, source) => saving_in(field, filled_in(review.before, field, source), review)
  }
}

// The edits that a field needed before the value was written, less those that it needs afterward.
spec fn saving_in(field: Str, written: Str, review: Review) -> Int {
  wanted = value_of(review.after, field)
  Int(value_of(review.before, field) != wanted) - Int(written != wanted)
}

pub spec fn are_exact_totals(totals: Totals, rules: [Rule], reviews: [Review]) -> Bool {
  totals.reviews == reviews.size
    and totals.corrected == reviews.count(review => made_in(review) > 0)
    and totals.finished
      == reviews.count(review => made_in(review) > 0 and left_in(review, rules) == 0)
    and totals.spoiled
      == reviews.count(review => made_in(review) == 0 and left_in(review, rules) > 0)
    and totals.edits_made == reviews.sum(review => made_in(review))
    and totals.edits_left == reviews.sum(review => left_in(review, rules))
}

// No saved edit is counted twice or made up, and no change to an approved record goes unreported.
pub spec fn owns_up(totals: Totals, tallies: [Tally], rules: [Rule], reviews: [Review]) -> Bool {
  tallies.sum(tally => tally.edits_saved) == totals.edits_made - totals.edits_left
    and totals.spoiled == reviews.count(review => is_approved_and_changed(review, rules))
}

spec fn is_approved_and_changed(review: Review, rules: [Rule]) -> Bool {
  are_alike(review.before, review.after)
    and any at in 0..rules.size { fires(rules, at, review.before) }
}

// The edits that a review took, and those that it would take after the rules.
spec fn made_in(review: Review) -> Int { unlike_fields(review.before, review.after).size() }

spec fn left_in(review: Review, rules: [Rule]) -> Int {
  left_to_fix(rules, rules.size, review).size()
}

// The fields that the reviewer would have to edit, once the first `count` rules had run.
spec fn left_to_fix(rules: [Rule], count: Int, review: Review) -> SpecSet<Text> {
  decreases count

  if count <= 0 { return unlike_fields(review.before, review.after) }
  wrong = left_to_fix(rules, count - 1, review)
  if not fires(rules, count - 1, review.before) { return wrong }
  match rules[count - 1].action {
    :replace(field, value) => after_writing(wrong, field, value, review)
    :clear(field) => after_writing(wrong, field, "", review)
    :swap(a, b) => {
      halfway = after_writing(wrong, a, value_of(review.before, b), review)
      after_writing(halfway, b, value_of(review.before, a), review)
    }
    :rework(field, how) => after_writing(wrong, field, reworked(review.before, field, how), review)
    :fill(field, source) => {
      after_writing(wrong, field, filled_in(review.before, field, source), review)
    }
  }
}

spec fn after_writing(
  wrong: SpecSet<Text>,
  field: Text,
  written: Str,
  review: Review,
) -> SpecSet<Text> {
  if written == value_of(review.after, field) {
    wrong.without(field)
  } else {
    wrong.with_key(field)
  }
}

spec fn adds_change(
  before: Tally,
  after: Tally,
  action: Action,
  review: Review,
  is_loss: Bool,
) -> Bool {
  is_success = reviewer_agrees(action, review)
  is_overreach = not is_success and are_alike(review.before, review.after)
  after.successes == (if is_success { before.successes + [review.id] } else { before.successes })
    and after.mistakes == (if is_success { before.mistakes } else { before.mistakes + [review.id] })
    and after.overreaches
      == (if is_overreach { before.overreaches + [review.id] } else { before.overreaches })
    and after.edits_saved == before.edits_saved + saving(action, review)
    and after.losses == (if is_loss { before.losses + [review.id] } else { before.losses })
}

Counts is Shown {
  fn text(self) -> Text {
    "{@successes.with_commas()} right, {@mistakes.with_commas()} wrong"
  }
}

// The text names the first few mistakes, so that a reader can look them up.
const mistakes_named = 3

Tally is Shown {
  fn text(self) -> Text {
    var out = Counts { successes: @successes.size, mistakes: @mistakes.size }.text()
    if not @mistakes.is_empty() {
      ids = @mistakes.first_items(mistakes_named).map(id => named(id)).join(", ")
      more = if @mistakes.size > mistakes_named { ", ..." } else { "" }
      out.add(" ({ids}{more}; {@overreaches.size.with_commas()} approved as is)")
    }

    edits = @edits_saved.abs().with_noun("edit", "edits")
    out + if @edits_saved < 0 { ", adds {edits}" } else { ", saves {edits}" }
  }
}

Totals is Shown {
  fn text(self) -> Text {
    "{@reviews.with_noun("review", "reviews")}, "
      + "edits go from {@edits_made.with_commas()} to {@edits_left.with_commas()}, "
      + "{@finished.with_commas()} of {@corrected.with_commas()} corrected records finished, "
      + "{@spoiled.with_commas()} of {(@reviews - @corrected).with_commas()} approved records changed"
  }
}
