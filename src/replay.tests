import ./helpers { approved, corrected, lookup }
import ./history { reviews_in }

test "successes, mistakes and saved work are counted for each rule, and for the list" {
  history = [
    corrected("right", "a=UK|b=1", "a=GB|b=1"),
    corrected("partly", "a=UK|b=1", "a=GB|b=2"),
    corrected("other", "a=UK|b=1", "a=UA|b=1"),
    corrected("elsewhere", "a=UK|b=1", "a=UK|b=2"),
    approved("approved", "a=UK|b=1"),
    approved("untouched", "a=FR|b=1"),
  ]

  measured = measure([lookup("a", "UK", "GB")], reviews_in(history))
  expect measured.tallies == [
    Tally {
      successes: ["right", "partly"],
      mistakes: ["other", "elsewhere", "approved"],
      overreaches: ["approved"],
      edits_saved: 0,
    },
  ]

  expect measured.totals
    == Totals { reviews: 6, corrected: 4, finished: 1, spoiled: 1, edits_made: 5, edits_left: 5 }
}

test "a later rule gets no credit for a field that an earlier one changed" {
  history = [corrected("x", "a=UK", "a=GB")]
  measured = measure([lookup("a", "UK", "UA"), lookup("a", "UK", "GB")], reviews_in(history))
  expect measured.tallies == [Tally { mistakes: ["x"] }, Tally {}]
}

test "a swap saves two edits, and is a mistake unless both fields are right" {
  history = [corrected("both", "a=1|b=2", "a=2|b=1"), corrected("half", "a=1|b=2", "a=2|b=3")]
  expect measure([Rule { when: [], action: :swap("a", "b") }], reviews_in(history)).tallies
    == [Tally { successes: ["both"], mistakes: ["half"], edits_saved: 3 }]
}

test "a correction that changed nothing is an approval" {
  history = [corrected("x", "a=UK|b=", "a=UK")]
  expect measure([lookup("a", "UK", "GB")], reviews_in(history)).tallies
    == [Tally { mistakes: ["x"], overreaches: ["x"], edits_saved: -1 }]
}
