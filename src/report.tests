import ./helpers { approved, corrected, day, record }

test "a report gives each rule's counts, and then the list's" {
  var history = ["a", "b", "c"].map(id => corrected(id, "x=UK", "x=GB"))
  history.push(approved("d", "x=UK"))
  history.push(Entry { id: "e", record: record("x=UK"), status: :unreviewed })
  for id in ["f", "g\n", "h", "i"] {
    history.push(Entry { id, record: record("x=UK"), status: :approved(day(1)) })
  }

  expect learn(history, day(1), Settings { min_support: 3, min_accuracy: 0.75 }).text().lines() == [
    `1. When x is "UK", set x to "GB".`,
    "   Earlier:    3 right, 1 wrong (d; 1 approved as is), saves 2 edits",
    `   Held aside: 0 right, 4 wrong (f, "g\u{000a}", h, ...; 4 approved as is), adds 4 edits`,
    "",
    "Earlier:    4 reviews, edits go from 3 to 1, 3 of 3 corrected records finished, "
      + "1 of 1 approved records changed",
    "Held aside: 4 reviews, edits go from 0 to 4, 0 of 0 corrected records finished, "
      + "4 of 4 approved records changed",
    "Not used:   1 unreviewed record",
  ]
}

expect learn([], day(0), Settings {}).text().starts_with("No rule was found.\n")

test "every rule is printed, and numbered in order" {
  history = List.filled_by(12, n => corrected("x", "x=old{n}", "x=new{n}"))
  report = learn(history, day(1), Settings { min_support: 1 })
  expect report.text().lines().filter(line => line.contains(". When ")).map(line => copy line)
    == List.filled_by(12, at => "{at + 1}. {report.proposals[at].rule}")
}
