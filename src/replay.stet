// Runs a list of rules over reviews, and counts what each rule did. Every count that a user sees
// comes from here, and none from the search.

import ./history { Review }
import ./records { differences, value_of }
import ./rules { Action, Rule, apply, firings }
import ./wording { named }

// What one rule did at its place in the list. The lists hold ids, in the history's order.
pub data Tally {
  successes: List<Text> = [],  // Every field that it wrote is as the reviewer left it.
  mistakes: List<Text> = [],  // These are all the other records that it changed.
  overreaches: List<Text> = [],  // These are the mistakes on records that were approved unchanged.
  edits_saved: Int = 0,  // Fields that it put right, less those that were right until it ran.
}

// What the whole list did. An edit is a change to one field of one record.
pub data Totals {
  reviews: Int = 0,
  corrected: Int = 0,  // Reviews that changed something. The others are approvals.
  finished: Int = 0,   // Corrected records that the rules leave with nothing more to fix.
  spoiled: Int = 0,    // Approved records that the rules change.
  edits_made: Int = 0,
  edits_left: Int = 0,  // What reviewers would have to do after the rules, including repairs.
}

// There's a tally for each rule, in the same order.
pub data Measurement { tallies: List<Tally>, totals: Totals }

pub fn measure(rules: [Rule], reviews: [Review]) -> Measurement {
  Measurement { tallies: tally_rules(rules, reviews), totals: total_up(rules, reviews) }
}

fn tally_rules(rules: [Rule], reviews: [Review]) -> List<Tally> {
  var tallies = List.filled(rules.size, Tally {})
  for review in reviews {
    for at, did_fire in firings(rules, review.before) {
      if did_fire { tallies[at].count_change(rules[at].action, review) }
    }
  }

  tallies
}

fn Tally.count_change(edit self, action: Action, review: Review) {
  if is_right(action, review) {
    @successes.push(review.id)
  } else {
    @mistakes.push(review.id)
    if is_approval(review) { @overreaches.push(review.id) }
  }

  @edits_saved += edits_saved(action, review)
}

fn is_approval(review: Review) -> Bool { differences(review.before, review.after).is_empty() }

fn is_right(action: Action, review: Review) -> Bool {
  action.fields().all(field => {
    action.new_value(review.before, field) == value_of(review.after, field)
  })
}

fn edits_saved(action: Action, review: Review) -> Int {
  action.fields().sum(field => {
    wanted = value_of(review.after, field)
    Int(action.new_value(review.before, field) == wanted)
      - Int(value_of(review.before, field) == wanted)
  })
}

fn total_up(rules: [Rule], reviews: [Review]) -> Totals {
  var totals = Totals { reviews: reviews.size }
  for review in reviews {
    made = differences(review.before, review.after).size
    left = differences(apply(rules, review.before), review.after).size
    totals.edits_made += made
    totals.edits_left += left
    if made > 0 { totals.corrected += 1 }
    if made > 0 and left == 0 { totals.finished += 1 }
    if made == 0 and left > 0 { totals.spoiled += 1 }
  }

  totals
}

// The text names the first few mistakes, so that a reader can look them up.
const mistakes_named = 3

Tally is Shown {
  fn text(self) -> Text {
    var out = "{@successes.size.with_commas()} right, {@mistakes.size.with_commas()} wrong"
    if not @mistakes.is_empty() {
      ids = @mistakes.first_items(mistakes_named).map(id => named(id)).join(", ")
      more = if @mistakes.size > mistakes_named { ", ..." } else { "" }
      out.add(" ({ids}{more}; {@overreaches.size.with_commas()} approved as is)")
    }

    edits = @edits_saved.abs().with_noun("edit", "edits")
    out + if @edits_saved < 0 { ", adds {edits}" } else { ", saves {edits}" }
  }
}

Totals is Shown {
  fn text(self) -> Text {
    "{@reviews.with_noun("review", "reviews")}, "
      + "edits go from {@edits_made.with_commas()} to {@edits_left.with_commas()}, "
      + "{@finished.with_commas()} of {@corrected.with_commas()} corrected records finished, "
      + "{@spoiled.with_commas()} of {(@reviews - @corrected).with_commas()} approved records changed"
  }
}
