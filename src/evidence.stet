// The earlier reviews, as they look to the next rule in the list.

import bitset { BitSet }
import ./features { Feature, Features }
import ./grid { Edit, Grid, Row, blank, is_among }
import ./history { Review }
import ./replay { Counts }
import ./reworks { Rework }
import ./row_sets { RowSet }
import ./rules { Action, Rule }
import ./sightings { Sighting, sightings_in }

// A Rule, in terms of the index.
pub data Draft { when: List<Feature>, change: Edit, unless: Feature? = none }

pub fn Draft.length(self) -> Int { @when.size + Int(@unless is not none) }

// Returns its conditions, and then its exception.
pub fn Draft.features(self) -> List<Feature> {
  if @unless is some(exception) { @when + [exception] } else { @when }
}

pub type Outcome = skipped | success | mistake

// The rows that a rework gets right and wrong, as the only rule.
type Outcomes {
  right: BitSet = BitSet(),
  wrong: BitSet = BitSet(),
  changed: List<Row>? = none,  // Both together, if they're no more than a quarter of the rows.
}

// Rows among which are all that a rule would change alone. It changes just those that its edit
// would, and that match `rest`.
pub data Scope { rows: [Row], rest: Draft }

pub type Evidence {
  pub readonly grid: Grid,
  pub readonly features: Features,
  pub readonly sightings: List<Sighting>,
  cached_outcomes: List<Outcomes?>,                      // By sighting. Most are never needed.
  changed_by_half: Map<(Size, Rework), BitSet> = Map(),  // By column, for the outcomes of pairs.
  all_rows: List<Row>,
  is_taken: List<List<Bool>>,  // By column and row, whether a rule in the list has changed it.

  // By feature, how often a rule in the list has taken a row that has it.
  pub readonly times_taken: List<Size>,
}

pub fn Evidence.new(reviews: [Review], min_support: Int) -> Evidence {
  grid = Grid(reviews)
  sightings = sightings_in(grid, min_support)
  cached_outcomes = List.filled<Outcomes?>(sightings.size, none)
  features = Features(grid, min_support)
  is_taken = List.filled(grid.columns.size, List.filled(grid.row_count, false))
  all_rows = List.filled_by(grid.row_count, row => Row(row))
  Evidence {
    times_taken: List.filled(features.all.size, 0),
    grid,
    features,
    sightings,
    cached_outcomes,
    all_rows,
    is_taken,
  }
}

// The search keeps few sets at a time, so all but the smallest can have bits.
pub fn Evidence.set_of(self, take rows: List<Row>) -> RowSet { RowSet(rows, @grid.row_count, 1024) }

// Uses the rows of the rule's first condition, or those that its rework changes if they're fewer.
pub fn Evidence.scope_of(self, draft: Draft) -> Scope {
  rows = if draft.when.first() is some(rarest) {
    @features.all[rarest].rows.list
  } else {
    @all_rows
  }

  if draft.change is :rework(_, sighting) and @cached_outcomes[sighting] is some(outcomes) {
    if outcomes.changed is some(changed) and changed.size < rows.size {
      return Scope { rows: changed, rest: draft }
    }
  }

  Scope { rows, rest: Draft { ..draft, when: draft.when[min(1, draft.when.size)..] } }
}

// Returns what would come of making the edit in this row, in a rule at the end of the list.
pub inline fn Evidence.outcome(self, change: Edit, row: Row) -> Outcome {
  if @is_blocked(change, row) { :skipped } else { @outcome_alone(change, row) }
}

inline fn Evidence.is_blocked(self, change: Edit, row: Row) -> Bool {
  match change {
    :write(at, _) | :rework(at, _) | :fill(at, _) => @is_taken[at][row]
    :swap(first, second) => @is_taken[first][row] or @is_taken[second][row]
  }
}

// Returns what would come of it if there were no other rules.
inline fn Evidence.outcome_alone(self, change: Edit, row: Row) -> Outcome {
  match change {
    :write(at, value) => {
      column = @grid.columns[at]
      if column.before[row] == value { return :skipped }
      if column.after[row] == value { :success } else { :mistake }
    }
    :swap(first, second) => {
      a = @grid.columns[first]
      b = @grid.columns[second]
      if a.before[row] == b.before[row] { return :skipped }
      is_swapped = a.after[row] == b.before[row] and b.after[row] == a.before[row]
      if is_swapped { :success } else { :mistake }
    }
    :rework(_, sighting) => {
      outcomes = @cached_outcomes[sighting] else return @outcome_of_running(sighting, row)
      if outcomes.right.has(row) { return :success }
      if outcomes.wrong.has(row) { :mistake } else { :skipped }
    }
    :fill(at, source) => {
      column = @grid.columns[at]
      value = @grid.columns[source].before[row]
      if column.before[row] != blank or value == blank { return :skipped }
      if column.after[row] == value { :success } else { :mistake }
    }
  }
}

fn Evidence.outcome_of_running(self, sighting: Size, row: Row) -> Outcome {
  column = @grid.columns[@sightings[sighting].column]
  written =
    @sightings[sighting].rework.changed(@grid.texts[column.before[row]]) else return :skipped
  if written == @grid.texts[column.after[row]] { :success } else { :mistake }
}

// Runs a rework over the rows, so that its outcomes are quick to look up. This only affects speed,
// and other edits are quick already.
pub fn Evidence.cache_outcomes(edit self, change: Edit) {
  :rework(_, sighting) = change else return
  var outcomes = Outcomes {}, changed = List<Row>()
  for row in @rows_it_might_change(sighting) {
    match @outcome_of_running(sighting, row) {
      :success => outcomes.right.add(row)
      :mistake => outcomes.wrong.add(row)
      :skipped => continue
    }

    changed.push(row)
  }

  if changed.size * 4 <= @grid.row_count { outcomes.changed = changed }
  @cached_outcomes[sighting] = outcomes
}

// A pair can only change a row that one of its halves would, and many pairs share each half.
fn Evidence.rows_it_might_change(edit self, sighting: Size) -> List<Row> {
  (column, halves) = (@sightings[sighting].column, @sightings[sighting].rework.halves())
  if halves.is_empty() { return @all_rows }

  var rows = BitSet()
  for half in halves {
    rows.add_all(@changed_by_half.get_or_insert_by((column, half), () => {
      rows_changed_in(@grid, column, half)
    }))
  }

  rows.list().map(row => Row(row))
}

fn rows_changed_in(grid: Grid, column: Size, how: Rework) -> BitSet {
  var rows = BitSet()
  for row, value in grid.columns[column].before {
    if how.changed(grid.texts[value]) is not none { rows.add(row) }
  }

  rows
}

pub inline fn Evidence.matches(self, draft: Draft, row: Row) -> Bool {
  draft.when.all(feature => @features.holds(feature, row))
    and not (draft.unless is some(exception) and @features.holds(exception, row))
}

// Returns what the rule would do to this row, at the end of the list.
pub inline fn Evidence.outcome_for(self, draft: Draft, row: Row) -> Outcome {
  if @matches(draft, row) { @outcome(draft.change, row) } else { :skipped }
}

// Returns the rows in which reviewers made the edit, even those that a rule has taken.
pub fn Evidence.rows_made_in(self, change: Edit) -> List<Row> {
  rows = @scope_of(Draft { when: [], change }).rows
  rows.filter(row => @outcome_alone(change, row) == :success)
}

// Counts what the rule would do as the only one. It may have no conditions.
pub fn Evidence.count_alone(self, draft: Draft) -> Counts {
  var counts = Counts {}
  Scope { rows, rest } = @scope_of(draft)
  for row in rows {
    if not @matches(rest, row) { continue }
    match @outcome_alone(draft.change, row) {
      :success => counts.successes += 1
      :mistake => counts.mistakes += 1
      :skipped => {}
    }
  }

  counts
}

// Whether the rule's only condition is an exact value of a field that it changes.
pub fn Evidence.asks_only_for_own_value(self, draft: Draft) -> Bool {
  indexed = @features.all[draft.when.first() else return false]
  draft.length() == 1
    and indexed.condition.test is :equals(_)
    and draft.change.columns().has(indexed.column)
}

// Whether the rule has the variety that a rework or a fill needs, and the records that a pair
// needs. Its successes are all among `rows`. Losing some of them can never turn this from false to
// true.
pub fn Evidence.has_grounds(self, draft: Draft, rows: [Row], min_support: Int) -> Bool {
  if not draft.change.is_rework_or_fill() { return true }
  @is_needed(draft, min_support)
    and @grid.columns[draft.change.columns()[0]].has_variety(rows, min_support, row => {
      @outcome(draft.change, row) == :success and @matches(draft, row)
    })
}

// Whether the rule would get enough of the rows that its rework is needed in, if it has one.
pub fn Evidence.is_needed(self, draft: Draft, min_support: Int) -> Bool {
  :rework(at, sighting) = draft.change else return true
  (needed_in, rows) = (@sightings[sighting].needed_in, @scope_of(draft).rows)

  // Either list may be thousands of times as long as the other.
  var count = 0
  for row in if rows.size < needed_in.size { rows } else { needed_in } {
    count += Int(not @is_taken[at][row] and @matches(draft, row) and is_among(row, needed_in))
    if count >= min_support { return true }
  }

  false
}

// Returns those of the edit's successes that count towards its being needed. Only a pair has
// others.
pub fn Evidence.needed_among(self, change: Edit, successes: RowSet) -> List<Row> {
  :rework(_, sighting) = change else return successes.list
  @sightings[sighting].needed_in.filter(row => successes.has(row))
}

// Whether the rules in the list spare this one at least `min_support` mistakes.
pub fn Evidence.is_fallback(self, draft: Draft, min_support: Int) -> Bool {
  var spared = 0
  Scope { rows, rest } = @scope_of(draft)
  for row in rows {
    if not @is_blocked(draft.change, row) { continue }
    spared += Int(@outcome_alone(draft.change, row) == :mistake and @matches(rest, row))
    if spared >= min_support { return true }
  }

  false
}

// Returns the rows that the rule would change, at the end of the list.
pub fn Evidence.rows_changed_by(self, draft: Draft) -> List<Row> {
  Scope { rows, rest } = @scope_of(draft)
  rows.filter(row => @outcome_for(rest, row) != :skipped)
}

// Puts the rule at the end of the list, so that later rules can't have the fields that it changes.
pub fn Evidence.add_rule(edit self, draft: Draft) {
  rows = @rows_changed_by(draft)
  for column in draft.change.columns() {
    for row in rows { @is_taken[column][row] = true }
  }

  for row in rows {
    for feature in @features.of_row[row] { @times_taken[feature] += 1 }
  }
}

// The conditions on the fields that the rule changes are put first, where they read best.
pub fn Evidence.rule(self, draft: Draft) -> Rule {
  columns = draft.change.columns()
  features = draft.when.sorted_by(feature => not columns.has(@features.all[feature].column))
  Rule {
    when: features.map(feature => @features.all[feature].condition),
    action: @action(draft.change),
    unless: draft.unless.map(feature => @features.all[feature].condition),
  }
}

pub fn Evidence.action(self, change: Edit) -> Action {
  columns = @grid.columns
  match change {
    :write(at, value) if value == blank => :clear(columns[at].name)
    :write(at, value) => :replace(columns[at].name, @grid.texts[value])
    :swap(first, second) => :swap(columns[first].name, columns[second].name)
    :rework(at, sighting) => :rework(columns[at].name, @sightings[sighting].rework)
    :fill(at, source) => :fill(columns[at].name, columns[source].name)
  }
}
