// Builds the list of rules, by adding the best one that's left until none is good enough. A rule
// has to wait while a narrower one would put enough of its mistakes right.

import ./evidence { Draft }
import ./grid { Edit, Row }
import ./history { Review }
import ./row_sets { count_up_to }
import ./rules { Rule }
import ./search { Found, Opening }
import ./settings { Settings }
import ./targets { Targets }

type Chooser {
  targets: Targets,
  rules: List<Rule> = [],

  // By column and row, the needed reworks that would put it right, as of the first time that it was
  // a mistake. As the list grows, they can only get fewer.
  mends: Map<(Size, Row), List<Edit>> = Map(),
}

pub fn choose_rules(reviews: [Review], settings: Settings) -> List<Rule> {
  var chooser = Chooser { targets: Targets(reviews, settings) }
  while chooser.next_best() is some(best) {
    var has_waited = false
    while chooser.rule_ahead_of(best.draft) is some(narrower) {
      chooser.add(narrower)
      has_waited = true
    }

    // Having waited, it may no longer be the best for its edit, so it has to compete again.
    if not has_waited { chooser.add(best.draft) }
  }

  chooser.rules
}

fn Chooser.add(edit self, draft: Draft) {
  @targets.add_rule(draft)
  @rules.push(@targets.evidence.rule(draft))
}

// Returns the best rule of the edit that promises most.
fn Chooser.next_best(edit self) -> Found? {
  loop {
    at = try @targets.most_promising(_ => true)
    if @targets.best_rule(at) is some(best) { return best }
  }
}

// Returns the rule to add next, if this one has to wait for a narrower one. That may have to wait
// in its turn.
fn Chooser.rule_ahead_of(edit self, draft: Draft) -> Draft? {
  var queue = Queue { waiting: [draft] }
  var next = try @makes_way_for(draft, edit queue)
  loop {
    queue.waiting.push(next)
    next = @makes_way_for(next, edit queue) else return next
  }
}

// Each rule waits for the next. If they come round in a circle, the narrowest way out is taken.
type Queue { waiting: List<Draft>, ways_out: List<Found> = [] }

// Finds an edit with a narrower rule that would put this one's mistakes right. That edit's best
// rule goes first, as it always does, unless it's waiting too.
fn Chooser.makes_way_for(edit self, broad: Draft, edit queue: Queue) -> Draft? {
  var openings = @openings_in(broad)
  while @next_opening(openings) is some(at) {
    change = @targets.change_of(at)
    opening = openings.swap_remove(change) else panic("only these were allowed")
    aimed = if opening.is_echo {
      opening.rule_aimed_at(change, @targets.evidence, @targets.settings, edit @targets.counter)
    } else {
      none
    }

    if aimed is some(found) { queue.ways_out.push(found) }
    if @targets.known_best(at) is some(best)
        and opening.admits(best, @targets.evidence, @targets.settings) {
      return best.draft
    }

    narrower = aimed else @targets.best_rule_for(at, opening) else continue
    best = @targets.best_rule(at) else panic("the edit has at least the narrower rule")
    if not queue.waiting.has(best.draft) { return best.draft }
    if queue.ways_out.min_by(found => found.changes()) is some(way_out) {
      if way_out.changes() < narrower.changes() { return way_out.draft }
    }

    return narrower.draft
  }

  none
}

// An echo owes its worth to records that the broad rule gets right too. Going by that worth would
// split those records among many arbitrary rules, so echoes come last.
fn Chooser.next_opening(edit self, openings: Map<Edit, Opening>) -> Size? {
  @targets.most_promising(change => openings.get(change)?.is_echo == false)
    else @targets.most_promising(change => openings.has(change))
}

// Returns the edits that would put right at least the minimum support of the rule's mistakes.
fn Chooser.openings_in(edit self, broad: Draft) -> Map<Edit, Opening> {
  changed = @targets.evidence.rows_changed_by(broad)
  mistakes = changed.filter(row => @targets.evidence.outcome(broad.change, row) == :mistake)
  var openings = Map<Edit, Opening>()
  if mistakes.size < @targets.settings.min_support { return openings }

  var candidates = @targets.evidence.grid.edits_in(mistakes)
  for column in broad.change.columns() {
    for change, rows in take @reworks_in(column, mistakes) { candidates[change] = rows }
  }

  for change, made_in in candidates {
    if not change.overlaps(broad.change) { continue }
    fixes = made_in.filter(row => @targets.evidence.outcome(change, row) == :success)
    if fixes.size < @targets.settings.min_support { continue }
    is_echo = change.is_general()
      and count_up_to(fixes.size, changed, row => {
        @targets.evidence.outcome(broad.change, row) == :success
          and @targets.evidence.outcome(change, row) == :success
      }) is none

    openings[change] = Opening { fixes, broad_changes: changed.size, is_echo }
  }

  openings
}

// Returns the column's reworks that are still needed, each with those of the rows that it gets
// right.
fn Chooser.reworks_in(edit self, column: Size, rows: [Row]) -> Map<Edit, List<Row>> {
  var rows_by_rework = Map<Edit, List<Row>>()
  for number, sighting in @targets.evidence.sightings {
    draft = Draft { when: [], change: :rework(sighting.column, number) }
    if sighting.column == column
        and @targets.evidence.is_needed(draft, @targets.settings.min_support) {
      rows_by_rework[draft.change] = []
    }
  }

  needed = rows_by_rework.keys()
  for row in rows {
    mends = @mends.get_or_insert_by((column, row), () => {
      needed.filter(change => @targets.evidence.outcome(change, row) == :success)
    })

    for change in mends {
      if edit rows_by_rework.get(change) is some(mended) { mended.push(row) }
    }
  }

  rows_by_rework
}
