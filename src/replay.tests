import ./helpers { approved, corrected, lookup }
import ./history { reviews_in }

test "successes, mistakes and saved work are counted for each rule, and for the list" {
  history = [
    corrected("right", "a=UK|b=1", "a=GB|b=1"),
    corrected("partly", "a=UK|b=1", "a=GB|b=2"),
    corrected("other", "a=UK|b=1", "a=UA|b=1"),
    corrected("elsewhere", "a=UK|b=1", "a=UK|b=2"),
    approved("approved", "a=UK|b=1"),
    approved("untouched", "a=FR|b=1"),
  ]

  measured = measure([lookup("a", "UK", "GB")], reviews_in(history))
  expect measured.tallies == [
    Tally {
      successes: ["right", "partly"],
      mistakes: ["other", "elsewhere", "approved"],
      overreaches: ["approved"],
      edits_saved: 0,
    },
  ]

  expect measured.totals
    == Totals { reviews: 6, corrected: 4, finished: 1, spoiled: 1, edits_made: 5, edits_left: 5 }
}

test "a later rule gets no credit for a field that an earlier one changed" {
  history = [corrected("x", "a=UK", "a=GB")]
  measured = measure([lookup("a", "UK", "UA"), lookup("a", "UK", "GB")], reviews_in(history))
  expect measured.tallies == [Tally { mistakes: ["x"] }, Tally {}]
}

test "a swap saves two edits, and is a mistake unless both fields are right" {
  history = [corrected("both", "a=1|b=2", "a=2|b=1"), corrected("half", "a=1|b=2", "a=2|b=3")]
  expect measure([Rule { when: [], action: :swap("a", "b") }], reviews_in(history)).tallies
    == [Tally { successes: ["both"], mistakes: ["half"], edits_saved: 3 }]
}

test "a correction that changed nothing is an approval" {
  history = [corrected("x", "a=UK|b=", "a=UK")]
  expect measure([lookup("a", "UK", "GB")], reviews_in(history)).tallies
    == [Tally { mistakes: ["x"], overreaches: ["x"], edits_saved: -1 }]
}

// The numbers all differ, so that none can be printed in another's place.
test "a tally's text has each count in its place, and names up to three mistakes" {
  tally = Tally {
    successes: List.filled(1200, Text("s")),
    mistakes: ["a", "b, c", "d"],
    overreaches: ["d"],
    edits_saved: 1199,
  }

  expect "{tally}" == `1,200 right, 3 wrong (a, "b, c", d; 1 approved as is), saves 1,199 edits`
  expect "{Tally {}}" == "0 right, 0 wrong, saves 0 edits"
  expect "{Tally { mistakes: ["a,b"], edits_saved: -1 }}"
    == `0 right, 1 wrong ("a,b"; 0 approved as is), adds 1 edit`
}

test "the totals' text has each count in its place" {
  totals = Totals {
    reviews: 20,
    corrected: 8,
    finished: 5,
    spoiled: 2,
    edits_made: 11,
    edits_left: 7,
  }

  expect "{totals}"
    == "20 reviews, edits go from 11 to 7, 5 of 8 corrected records finished, "
      + "2 of 12 approved records changed"
}
