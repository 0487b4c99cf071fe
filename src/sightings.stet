// The reworks that reviewers made often enough, and with enough variety, to have a rule.

import ./explain { reworks_between }
import ./grid { Column, Grid, Row, Value, blank }
import ./reworks { Rework }

pub data Sighting {
  column: Size,
  rework: Rework,

  // The rows that it gets right, ascending. For a pair, they're just those that neither half would
  // get.
  needed_in: List<Row>,

  // This counts those of the halves too.
  most_successes: Size,
}

pub fn sightings_in(grid: Grid, min_support: Int) -> List<Sighting> {
  var sightings = List<Sighting>()
  for at, column in grid.columns {
    rows_by_rework = reworks_made_in(column, grid)
    for rework, needed_in in rows_by_rework {
      if needed_in.size < min_support { continue }
      var rows = copy needed_in
      for half in rework.halves() { rows.extend(rows_by_rework.get(half) else continue) }
      if column.has_variety(rows, min_support, _ => true) {
        sightings.push(Sighting {
          column: at,
          rework,
          needed_in: needed_in.sorted(),
          most_successes: rows.size,
        })
      }
    }
  }

  sightings
}

fn reworks_made_in(column: Column, grid: Grid) -> Map<Rework, List<Row>> {
  var rows_by_edit = Map<(Value, Value), List<Row>>()
  for row, before in column.before {
    after = column.after[row]
    if before == after or before == blank { continue }
    rows_by_edit.get_or_insert((before, after), []).push(Row(row))
  }

  var rows_by_rework = Map<Rework, List<Row>>()
  for (before, after), rows in rows_by_edit {
    for rework in take reworks_between(grid.texts[before], grid.texts[after]) {
      rows_by_rework.get_or_insert(rework, []).extend(rows)
    }
  }

  rows_by_rework
}
