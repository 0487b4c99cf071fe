// The reviews as columns of numbers, which the search can compare quickly. A row is a review's
// position, and equal texts get equal numbers whichever field they're in.

import ./history { Review }

pub type Row = u32
pub type Value = u32

pub const blank: Value = 0

pub inline fn is_among(row: Row, ascending: [Row]) -> Bool {
  ascending.get(ascending.partition_point(other => other < row)) == row
}

pub data Column { name: Str, before: List<Value>, after: List<Value> }

// Whether reviewers left enough different values for a rework or a fill, in those of the rows that
// count.
pub fn Column.has_variety(self, rows: [Row], min_support: Int, counts: fn(Row) -> Bool) -> Bool {
  var values = Set<Value>()
  for row in rows {
    if not counts(row) { continue }
    values.add(@after[row])
    if values.size >= max(min_support, 2) { return true }
  }

  false
}

// The columns are in order of name, so nothing depends on the order of a record's fields.
pub data Grid { row_count: Size, columns: List<Column>, texts: List<Str> }

pub fn Grid.new(reviews: [Review]) -> Grid {
  // A field that's always empty gets no column, just as one that's always missing.
  var names = Set<Str>()
  for review in reviews {
    for name, text in review.before {
      if text != "" { names.add(name) }
    }

    for name, text in review.after {
      if text != "" { names.add(name) }
    }
  }

  var columns = Map<Str, Column>()
  for name in names.keys().sorted() {
    blanks = List.filled(reviews.size, blank)
    columns[name] = Column { name, before: blanks, after: blanks }
  }

  var texts = Map<Str, Bool>()
  texts[""] = true
  for row, review in reviews {
    for name, text in review.before {
      if text == "" { continue }
      columns[name].before[row] = Value(texts.position_or_insert(text, true))
    }

    for name, text in review.after {
      if text == "" { continue }
      columns[name].after[row] = Value(texts.position_or_insert(text, true))
    }
  }

  Grid { row_count: reviews.size, columns: columns.values(), texts: texts.keys() }
}

// An Action, in terms of the grid. Clearing a field is writing a blank.
pub type Edit =
  | write(column: Size, value: Value)
  | swap(first: Size, second: Size)
  | rework(column: Size, sighting: Size)
  | fill(column: Size, source: Size)

// Only these need variety, and only these may have no condition.
pub fn Edit.is_rework_or_fill(self) -> Bool { self is :rework(_, _) | :fill(_, _) }

pub fn Edit.columns(self) -> List<Size> {
  match self {
    :write(column, _) | :rework(column, _) | :fill(column, _) => [column]
    :swap(first, second) => [first, second]
  }
}

pub fn Edit.writes(self, column: Size) -> Bool {
  match self {
    :write(at, _) | :rework(at, _) | :fill(at, _) => at == column
    :swap(first, second) => first == column or second == column
  }
}

pub fn Edit.overlaps(self, other: Edit) -> Bool {
  @columns().any(column => other.columns().has(column))
}

// Returns each edit that reviewers made, with the rows that they made it in. A swap is also listed
// as two writes, and a fill as one, since the search has yet to find which is the better account.
// Reworks are left to sightings.stet.
pub fn Grid.edits(self) -> Map<Edit, List<Row>> {
  @edits_in(List.filled_by(@row_count, row => Row(row)))
}

// The same, for just these rows.
pub fn Grid.edits_in(self, rows: [Row]) -> Map<Edit, List<Row>> {
  var rows_by_edit = Map<Edit, List<Row>>(), changed = List<Size>()
  for row in rows {
    changed.clear()
    for at, column in @columns {
      (before, after) = (column.before[row], column.after[row])
      if before == after { continue }
      rows_by_edit.get_or_insert(:write(at, after), []).push(row)
      for other in changed {
        if @columns[other].before[row] == after and @columns[other].after[row] == before {
          rows_by_edit.get_or_insert(:swap(other, at), []).push(row)
        }
      }

      changed.push(at)
      if before != blank { continue }
      for source, other in @columns {
        if other.before[row] == after {
          rows_by_edit.get_or_insert(:fill(at, source), []).push(row)
        }
      }
    }
  }

  rows_by_edit
}
