// Why sifting's notes on each review say the same as running the list.

part of sifting

// The positions, among the first `count`, of the reviews that the rule would change alone.
spec fn rows_for(rule: Rule, reviews: [Review], count: Int) -> [Int] {
  decreases count

  claim every row in result { 0 <= row < count and row < reviews.size }

  if count <= 0 or count > reviews.size { return [] }
  before = rows_for(rule, reviews, count - 1)
  if rule.would_change(reviews[count - 1].before) { before + [count - 1] } else { before }
}

// Each review has the places of just the rules that fire on it.
spec fn are_changes(changed_by: [List<Size>], kept: [Rule], reviews: [Review]) -> Bool {
  changed_by.size == reviews.size and every row in 0..reviews.size {
    every place: Size {
      changed_by[row].has(place) == fires(kept, place, reviews[row].before)
    }
  }
}

spec fn gains_place(before: [List<Size>], after: [List<Size>], rows: [Size], place: Int) -> Bool {
  after.size == before.size and every row in 0..before.size {
    every each: Size {
      after[row].has(each) == (before[row].has(each) or (each == place and rows.has(row)))
    }
  }
}

// A rule that's added at the end has no effect on those above it.
proof fn above_are_unmoved(kept: [Rule], rule: Rule, count: Int, review: Review) {
  decreases count
  require 0 <= count <= kept.size

  claim every at in 0..count {
    fires(kept + [rule], at, review.before) == fires(kept, at, review.before)
  }

  if count > 0 { above_are_unmoved(kept, rule, count - 1, review) }
}

spec fn is_free(places: [Size], kept: [Rule], rule: Rule) -> Bool {
  not places.any(place => place < kept.size and kept[place].action.overlaps(rule.action))
}

spec fn free_rows(
  changed_by: [List<Size>],
  kept: [Rule],
  rule: Rule,
  reviews: [Review],
  count: Int,
) -> [Int] {
  rows_for(rule, reviews, count)
    .filter(row => 0 <= row < changed_by.size and is_free(changed_by[row], kept, rule))
}

// The rows that no kept rule blocks are those on which the rule would fire, if it came next.
proof fn free_rows_fire(
  changed_by: [List<Size>],
  kept: [Rule],
  rule: Rule,
  reviews: [Review],
  count: Int,
) {
  decreases count
  require are_changes(changed_by, kept, reviews), 0 <= count <= reviews.size

  spec rows = free_rows(changed_by, kept, rule, reviews, count)
  claim every row in 0..count {
    rows.has(row) == fires(kept + [rule], kept.size, reviews[row].before)
  }

  claim identical(
    rows.map(row => reviews[row]),
    reviews[..count].filter(review => fires(kept + [rule], kept.size, review.before)),
  )

  if count > 0 {
    free_rows_fire(changed_by, kept, rule, reviews, count - 1)
    above_are_unmoved(kept, rule, kept.size, reviews[count - 1])
    prove fires(kept + [rule], kept.size, reviews[count - 1].before)
      == (rule.would_change(reviews[count - 1].before)
        and is_free(changed_by[count - 1], kept, rule))
  }
}

proof fn one_more_rule(
  before: [List<Size>],
  after: [List<Size>],
  rows: [Size],
  kept: [Rule],
  rule: Rule,
  reviews: [Review],
) {
  require are_changes(before, kept, reviews), gains_place(before, after, rows, kept.size)
  require every row in 0..reviews.size {
    rows.has(row) == fires(kept + [rule], kept.size, reviews[row].before)
  }

  claim are_changes(after, kept + [rule], reviews)

  prove every review in reviews {
    every at in 0..kept.size {
      fires(kept + [rule], at, review.before) == fires(kept, at, review.before)
    }
  }
}
