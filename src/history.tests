import ./helpers { day, record }

fn entry(id: Str, take status: Status) -> Entry { Entry { id, record: record("a=1"), status } }

fn ids(reviews: [Review]) -> Text { reviews.map(review => review.id).join(" ") }

fn unsorted_history() -> List<Entry> {
  [
    entry("late", :approved(day(9))),
    entry("waiting", :unreviewed),
    entry("tied", :corrected(day(5), record("a=2"))),
    entry("early", :corrected(day(1), record("a=3"))),
    entry("also", :approved(day(5))),
  ]
}

test "reviews are split at the cutoff, and an unreviewed record is on neither side" {
  history = unsorted_history()
  expect ids(reviews_before(history, day(5))) == "early"
  expect ids(reviews_from(history, day(5))) == "late tied also"
}

test "an approved record ends as it began" {
  history = unsorted_history()
  expect reviews_in(history).map(review => review.after["a"]) == ["1", "2", "3", "1"]
}

test "a share of the reviews is rounded up, and ties stay together" {
  history = unsorted_history()
  expect cutoff_for_latest(history, 0.0001) == day(9)
  expect cutoff_for_latest(history, 0.25) == day(9)
  expect cutoff_for_latest(history, 0.2501) == day(5)
  expect cutoff_for_latest(history, 0.75) == day(5)
  expect cutoff_for_latest(history, 1) == day(1)
  expect cutoff_for_latest(history, 0) is some(cutoff) and reviews_from(history, cutoff).is_empty()
}

expect cutoff_for_latest([entry("waiting", :unreviewed)], 0.2) is none

test "each review has its own entry's id and records" (entries: List<Entry>) {
  history = entries + entries + entries + entries
  reviews = reviews_in(history)
  reviewed = history.filter(entry => entry.status is not :unreviewed)
  expect reviews.size == reviewed.size
  for at, entry in reviewed {
    after = if entry.status is :corrected(_, record) { record } else { entry.record }
    expect reviews[at].id == entry.id
    expect reviews[at].before == entry.record and reviews[at].after == after
  }
}
