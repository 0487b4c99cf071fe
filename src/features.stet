// The conditions that are common enough to be in a rule, indexed both ways.

import ./conditions { Condition, Test, words_of }
import ./grid { Edit, Grid, Row, Value, blank }
import ./row_sets { RowSet }

// A feature is a condition's position in the index. Rarer ones come first.
pub type Feature = u32

pub data Indexed {
  condition: Condition,
  column: Size,
  rows: RowSet,

  // Whether another column has a feature with the same rows, and a lower rank or else number.
  is_repeat: Bool = false,
}

// Each row's features are ascending.
pub data Features { all: List<Indexed>, of_row: List<List<Feature>> }

// Prefixes are meant to catch the area of a postcode or the class of an account.
const longest_prefix = 4

// With one row in this many, a feature's bits take no more room than its list.
const sparsest_with_bits = 32

// A condition that holds for fewer than `min_rows` rows is left out.
pub fn Features.new(grid: Grid, min_rows: Int) -> Features {
  var all = List<Indexed>()
  filled = filled_columns(grid)
  for at, column in grid.columns {
    for (test, rows) in take distinct_tests(common_tests(grid, at, filled, min_rows)) {
      condition = Condition { field: column.name, test }
      all.push(Indexed {
        condition,
        column: at,
        rows: RowSet(rows, grid.row_count, sparsest_with_bits),
      })
    }
  }

  all.sort_by(feature => (feature.rows.size(), feature.condition.text()))
  for number in repeats_in(all) { all[number].is_repeat = true }

  var of_row = List.filled(grid.row_count, List<Feature>())
  for number, feature in all {
    for row in feature.rows.list { of_row[row].push(Feature(number)) }
  }

  Features { all, of_row }
}

pub inline fn Features.holds(self, feature: Feature, row: Row) -> Bool {
  @all[feature].rows.has(row)
}

// Whether the feature could be in the best rule for the edit. A repeat gives the same counts as the
// feature that it repeats, and loses the tie unless it asks about a field that's being changed.
pub inline fn Features.is_worth_trying(self, feature: Feature, change: Edit) -> Bool {
  not @all[feature].is_repeat or change.writes(@all[feature].column)
}

fn repeats_in(all: [Indexed]) -> List<Int> {
  var seen = Set<([Row], [u64])>()
  List
    .filled_by(all.size, number => number)
    .sorted_by(number => rank(all[number].condition.test))
    .filter(number => not seen.add(all[number].rows.key()))
}

// When tests do equally well, the one with the lower rank reads better or reaches less far.
pub table rank(test: Test) -> Int {
  :equals(_)      => 0
  :same_as(_)     => 1
  :has_word(_)    => 2
  :starts_with(_) => 3
  :contains(_)    => 4
  :all_digits     => 5
  :has_digit      => 6
  :has_no_digit   => 6
  :filled         => 7
}

// Returns the columns that each row has something in, which may be a few among thousands.
fn filled_columns(grid: Grid) -> List<List<u32>> {
  var filled = List.filled(grid.row_count, List<u32>())
  for at, column in grid.columns {
    for row, value in column.before {
      if value != blank { filled[row].push(u32(at)) }
    }
  }

  filled
}

fn common_tests(
  grid: Grid,
  at: Size,
  filled: [List<u32>],
  min_rows: Int,
) -> List<(Test, List<Row>)> {
  column = grid.columns[at]
  var rows_by_value = Map<Value, List<Row>>()
  for row, value in column.before { rows_by_value.get_or_insert(value, []).push(Row(row)) }

  var rows_by_test = Map<Test, List<Row>>()
  for value, rows in rows_by_value {
    for test in tests_passed_by(grid.texts[value]) {
      rows_by_test.get_or_insert(test, []).extend(rows)
    }
  }

  // "a is the same as b" is listed under both, so that a rule can start with the field it changes.
  for other, rows in rows_alike(grid, at, filled) {
    rows_by_test[:same_as(grid.columns[other].name)] = rows
  }

  rows_by_test.retain((_, rows) => rows.size >= min_rows)
  for _, edit rows in rows_by_test { rows.sort() }
  rows_by_test.into_list()
}

// Returns the other columns that ever have the same value as this one, with the rows where they do.
fn rows_alike(grid: Grid, at: Size, filled: [List<u32>]) -> Map<u32, List<Row>> {
  var rows_by_column = Map<u32, List<Row>>()
  for row, value in grid.columns[at].before {
    if value == blank { continue }
    for other in filled[row] {
      if other != at and grid.columns[other].before[row] == value {
        rows_by_column.get_or_insert(other, []).push(Row(row))
      }
    }
  }

  rows_by_column
}

// Returns each test once. A value that passes a test has to list it, if any other value does.
fn tests_passed_by(value: Str) -> Set<Test> {
  var tests = Set<Test>()
  tests.add(:equals(value))
  if value == "" { return tests }

  tests.add(:filled)
  tests.add(if value.bytes.any(b => b.is_digit()) { :has_digit } else { :has_no_digit })
  if value.bytes.all(b => b.is_digit()) { tests.add(:all_digits) }
  for word in words_of(value) { tests.add(:has_word(word)) }

  var prefix = "", length = 0
  for c in value.chars {
    if is_mark(c) { tests.add(:contains("{c}")) }
    length += 1
    if length <= longest_prefix {
      prefix.push_char(c)
      tests.add(:starts_with(prefix))
    }
  }

  tests
}

fn is_mark(c: Char) -> Bool { c is ' '..='/' | ':'..='@' | '['..='`' | '{'..='~' }

// The reviews can't tell apart tests that pass the same rows, so this keeps only the best of them.
fn distinct_tests(take tests: List<(Test, List<Row>)>) -> List<(Test, List<Row>)> {
  tests.sort_by(((test, _)) => preference(test))

  var test_by_rows = Map<List<Row>, Test>()
  for (test, rows) in take tests {
    if not test_by_rows.has(rows) { test_by_rows.put(rows, test) }
  }

  test_by_rows.into_list().map(((rows, test)) => (test, rows))
}

// Longer texts come first, as they're less likely to match a record that they weren't meant for.
fn preference(test: Test) -> (Int, Int, Text) {
  match test {
    :equals(text) | :same_as(text) | :has_word(text) | :starts_with(text) | :contains(text) => {
      (rank(test), -text.size, text)
    }
    :all_digits | :has_digit | :has_no_digit | :filled => (rank(test), 0, "")
  }
}
