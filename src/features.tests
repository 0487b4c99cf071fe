import ./helpers { approved, day }
import ./history { Entry, reviews_in }
import ./records { Record }

test "rare conditions are left out, and so are those that only repeat a better one" {
  history = ["BT1", "BT2", "BT2", "BS1", "", "L1"].map(code => approved("x", "code={code}"))
  reviews = reviews_in(history)
  grid = Grid(reviews)
  expect Features(grid, 2).all.map(feature => "{feature.condition} {feature.rows.list}") == [
    `code is "BT2" [1, 2]`,
    `code starts with "BT" [0, 1, 2]`,
    `code starts with "B" [0, 1, 2, 3]`,
    "code has a digit [0, 1, 2, 3, 5]",
  ]
}

test "the index agrees with the conditions themselves, for any text" (pairs: List<(Text, Text)>) {
  // Joining the texts makes values that share prefixes, words and marks.
  var history = List<Entry>()
  for (a, b) in pairs {
    for (x, y) in [(a, b), (a + b, b + a), (b + " " + a, a)] {
      record: Record = Map.of_pairs([(Text("x"), x), (Text("y"), y)])
      history.push(Entry { id: "", record, status: :approved(day(0)) })
    }
  }

  reviews = reviews_in(history)
  grid = Grid(reviews)
  features = Features(grid, 1)
  for number, feature in features.all {
    expect feature.rows.list.is_sorted()
    for row, review in reviews {
      holds = feature.condition.holds(review.before)
      expect features.holds(Feature(number), Row(row)) == holds
      expect feature.rows.list.count(other => other == row) == Int(holds)
    }
  }
}

// Values are joined from these, so that they often share a word, a prefix or a mark.
table Piece | written: Str {
  letter    | "a"
  word      | "box"
  accent    | "é"
  digit     | "7"
  space     | " "
  slash     | "/"
  tab       | "\t"
}

type Pieces = List<Piece> where it.size <= 6
type Rows = List<(Pieces, Pieces)> where it.size <= 12
type MinRows = Int where 1 <= it <= 3

fn joined(pieces: [Piece]) -> Text { pieces.map(piece => piece.written).join("") }

// Returns every test that the README allows, of those that the value could pass. Any stretch of it
// is tried as a word, so this doesn't depend on how the index splits words.
fn allowed_tests(value: Str) -> List<Test> {
  var tests: List<Test> = [:equals(value), :all_digits, :has_digit, :has_no_digit, :filled]
  tests.append([:contains(" "), :contains("/")])
  for length in 1..=min(4, value.char_count()) {
    tests.push(:starts_with(value.first_chars(length)))
  }

  for start in 0..value.size {
    for end in start + 1..=value.size {
      if value.slice(start, end) is some(part) { tests.push(:has_word(part)) }
    }
  }

  tests
}

test "the index has every allowed condition that's common enough, and no other" (
  pairs: Rows,
  min_rows: MinRows,
) {
  history = pairs.map(((x, y)) => approved("", "x={joined(x)}|y={joined(y)}"))
  reviews = reviews_in(history)
  grid = Grid(reviews)
  features = Features(grid, min_rows)
  for column in grid.columns {
    var allowed = Set.of(reviews.flat_map(review => allowed_tests(review.before[column.name])))
    for other in grid.columns {
      if other.name != column.name { allowed.add(:same_as(other.name)) }
    }

    var common = Set<List<Row>>()
    for test in allowed {
      condition = Condition { field: column.name, test }
      rows = List
        .filled_by(reviews.size, row => Row(row))
        .filter(row => condition.holds(reviews[row].before))
      if rows.size >= min_rows { common.add(rows) }
    }

    // Tests that pass the same rows are indexed as one.
    indexed = features.all.filter(feature => feature.condition.field == column.name)
    expect Set.of(indexed.map(feature => feature.rows.list)) == common
      and indexed.size == common.size
    expect indexed.all(feature => allowed.has(feature.condition.test))
  }
}
