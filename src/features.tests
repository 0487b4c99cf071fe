import ./helpers { approved, day }
import ./history { Entry, reviews_in }
import ./records { Record }

test "rare conditions are left out, and so are those that only repeat a better one" {
  history = ["BT1", "BT2", "BT2", "BS1", "", "L1"].map(code => approved("x", "code={code}"))
  reviews = reviews_in(history)
  grid = Grid(reviews)
  expect Features(grid, 2).all.map(feature => "{feature.condition} {feature.rows}") == [
    `code is "BT2" [1, 2]`,
    `code starts with "BT" [0, 1, 2]`,
    `code starts with "B" [0, 1, 2, 3]`,
    "code has a digit [0, 1, 2, 3, 5]",
  ]
}

test "the index agrees with the conditions themselves, for any text" (pairs: List<(Text, Text)>) {
  // Joining the texts makes values that share prefixes, words and marks.
  var history = List<Entry>()
  for (a, b) in pairs {
    for (x, y) in [(a, b), (a + b, b + a), (b + " " + a, a)] {
      record: Record = Map.of_pairs([(Text("x"), x), (Text("y"), y)])
      history.push(Entry { id: "", record, status: :approved(day(0)) })
    }
  }

  reviews = reviews_in(history)
  grid = Grid(reviews)
  features = Features(grid, 1)
  for number, feature in features.all {
    expect feature.rows.is_sorted()
    for row, review in reviews {
      holds = feature.condition.holds(review.before)
      expect features.holds(Feature(number), Row(row)) == holds
      expect feature.rows.count(other => other == row) == Int(holds)
    }
  }
}
