// The lemmas behind the replay's claims.

part of replay

proof fn one_more_review(
  before: Tally,
  after: Tally,
  rules: [Rule],
  at: Int,
  reviews: [Review],
  done: Int,
) {
  require 0 <= done < reviews.size, is_exact(before, rules, at, reviews[..done])
  require if fires(rules, at, reviews[done].before) {
    adds_change(before, after, rules[at].action, reviews[done], loses(rules, at, reviews[done]))
  } else {
    after == before
  }

  claim is_exact(after, rules, at, reviews[..done + 1])

  prove reviews[..done + 1] == reviews[..done] + [reviews[done]]
}

// Whether a field is left wrong depends only on the rule that wrote it, if one did.
proof fn each_field_is_left_as_written(rules: [Rule], count: Int, review: Review) {
  decreases count
  require 0 <= count <= rules.size

  claim every field: Text {
    left_to_fix(rules, count, review).has(field)
        == unlike_fields(review.before, review.after).has(field)
      or any at in 0..count {
        fires(rules, at, review.before) and rules[at].action.writes(field)
      }
  }

  claim every field: Text {
    every at in 0..count {
      if fires(rules, at, review.before) and rules[at].action.writes(field) {
        left_to_fix(rules, count, review).has(field)
          == (rules[at].action.new_value(review.before, field) != value_of(review.after, field))
      }
    }
  }

  if count > 0 { each_field_is_left_as_written(rules, count - 1, review) }
}

// Adding up by rule gives the same as adding up by review.
proof fn savings_add_up(tallies: [Tally], rules: [Rule], reviews: [Review]) {
  require are_exact(tallies, rules, reviews)

  claim tallies.sum(tally => tally.edits_saved)
    == reviews.sum(review => made_in(review)) - reviews.sum(review => left_in(review, rules))

  spec places = range_list(0, rules.size)

  prove every review in reviews {
    made_in(review) - left_in(review, rules) == places.sum(at => saved_by(rules, at, review))
  } by {
    each_saving_is_real(rules, rules.size, review)
  }

  sum_by_rows_or_columns(
    places,
    reviews,
    (at, review) => saved_by(rules, at, review),
    at => tallies.get(at)?.edits_saved else 0,
    review => made_in(review) - left_in(review, rules),
  )
}

spec fn saved_by(rules: [Rule], at: Int, review: Review) -> Int {
  if fires(rules, at, review.before) { saving(rules[at].action, review) } else { 0 }
}

// No earlier rule has written the fields of one that fires, so it saves just what it would alone.
proof fn each_saving_is_real(rules: [Rule], count: Int, review: Review) {
  decreases count
  require 0 <= count <= rules.size

  claim made_in(review) - left_to_fix(rules, count, review).size()
    == range_list(0, count).sum(at => saved_by(rules, at, review))

  if count > 0 {
    each_saving_is_real(rules, count - 1, review)
    each_field_is_left_as_written(rules, count - 1, review)
    prove left_to_fix(rules, count, review).size()
      == left_to_fix(rules, count - 1, review).size() - saved_by(rules, count - 1, review)
  }
}

// No later rule can repair what one did to an approved record.
proof fn any_change_spoils(rules: [Rule], review: Review) {
  claim (made_in(review) == 0 and left_in(review, rules) > 0)
    == is_approved_and_changed(review, rules)

  each_field_is_left_as_written(rules, rules.size, review)
}
