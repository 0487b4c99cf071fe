// On a survey, whatever goes in a blank is often in dozens of the record's other fields, by chance.
// Searching a fill from each would take dozens of times as long, and find rules that fit by luck.

import ./grid { Edit, Grid, Row, Value, blank }

// Up to this many are searched all the same, since a small real rule could be among them.
const most_chance_sources = 10

// Drops the fills that match no more often than chance would, from each field that has too many.
pub fn drop_chance_fills(edit edits: Map<Edit, List<Row>>, grid: Grid) {
  var sources_by_column = Map<Size, List<Size>>()
  for change, _ in edits {
    if change is :fill(at, source) { sources_by_column.get_or_insert(at, []).push(source) }
  }

  for at, sources in sources_by_column {
    if sources.size <= most_chance_sources { continue }
    fills = Fills(grid, at)
    by_chance =
      sources.filter(source => fills.match_by_chance(grid, source, edits[:fill(at, source)].size))
    if by_chance.size <= most_chance_sources { continue }
    for source in by_chance { _ = edits.swap_remove(:fill(at, source)) }
  }
}

// The rows in which reviewers filled one field, and how often they used each value.
type Fills { rows: List<Size> = [], uses: Map<Value, Int> = Map() }

fn Fills.new(grid: Grid, at: Size) -> Fills {
  var fills = Fills {}
  column = grid.columns[at]
  for row, after in column.after {
    if column.before[row] != blank or after == blank { continue }
    fills.rows.push(row)
    fills.uses.increment(after)
  }

  fills
}

// Compares the matches with those expected if the values were shuffled among the rows. The bar for
// chi-square is the one that the test for luck uses.
fn Fills.match_by_chance(self, grid: Grid, source: Size, matches: Size) -> Bool {
  pairs = @rows.sum(row => @uses.get(grid.columns[source].before[row]) else 0)
  expected = F64(pairs) / F64(@rows.size)
  F64(matches) < expected + (F64(grid.row_count.bit_width() - 1) * expected).sqrt()
}
