// Finds where a narrower rule could go ahead of a broad one, by putting its mistakes right.

import ./evidence { Draft, Evidence }
import ./grid { Edit, Row }
import ./ranking { Scored }
import ./row_sets { count_up_to }
import ./settings { Settings }

// Some of a broad rule's mistakes, which another edit would put right.
pub data Opening {
  fixes: List<Row>,
  breadth: Size,  // The broad rule's.

  // Whether it's a rework or a fill that repeats more of the broad rule's successes than it has
  // fixes, as two pairs do if they both tidy spaces.
  is_echo: Bool,
}

// Whether the broad rule has to wait for this one, if it's acceptable.
pub fn Opening.admits(self, scored: Scored, evidence: Evidence, settings: Settings) -> Bool {
  scored.breadth() < @breadth and @is_reached_by(scored.draft, evidence, settings)
}

// Whether the rule would put right the minimum support of them.
pub fn Opening.is_reached_by(self, draft: Draft, evidence: Evidence, settings: Settings) -> Bool {
  count_up_to(settings.min_support - 1, @fixes, row => evidence.matches(draft, row)) is none
}

pub type OpeningFinder {
  // By column and row, the needed reworks that would put it right, as of the first time that it was
  // a mistake. As the list grows, they can only get fewer.
  mends: Map<(Size, Row), List<Edit>>,
}

pub fn OpeningFinder.new() -> OpeningFinder { OpeningFinder { mends: Map() } }

// Returns the edits that would put right at least the minimum support of the rule's mistakes.
pub fn OpeningFinder.openings_in(
  edit self,
  broad: Draft,
  evidence: Evidence,
  min_support: Int,
) -> Map<Edit, Opening> {
  changed = evidence.rows_changed_by(broad)
  mistakes = changed.filter(row => evidence.outcome(broad.change, row) == :mistake)
  var openings = Map<Edit, Opening>()
  if mistakes.size < min_support { return openings }

  var edits = evidence.grid.edits_in(mistakes)
  for column in broad.change.columns() {
    for change, rows in take @reworks_mending(column, mistakes, evidence, min_support) {
      edits[change] = rows
    }
  }

  for change, made_in in edits {
    if not change.overlaps(broad.change) { continue }
    fixes = made_in.filter(row => evidence.outcome(change, row) == :success)
    if fixes.size < min_support { continue }
    is_echo = change.is_rework_or_fill()
      and count_up_to(fixes.size, changed, row => {
        evidence.outcome(broad.change, row) == :success
          and evidence.outcome(change, row) == :success
      }) is none

    openings[change] = Opening { fixes, breadth: changed.size, is_echo }
  }

  openings
}

// Returns the column's reworks that are still needed, each with those of the rows that it gets
// right.
fn OpeningFinder.reworks_mending(
  edit self,
  column: Size,
  rows: [Row],
  evidence: Evidence,
  min_support: Int,
) -> Map<Edit, List<Row>> {
  var rows_by_rework = Map<Edit, List<Row>>()
  for number, sighting in evidence.sightings {
    draft = Draft { when: [], change: :rework(sighting.column, number) }
    if sighting.column == column and evidence.is_needed(draft, min_support) {
      rows_by_rework[draft.change] = []
    }
  }

  needed = rows_by_rework.keys()
  for row in rows {
    mends = @mends.get_or_insert_by((column, row), () => {
      needed.filter(change => evidence.outcome(change, row) == :success)
    })

    for change in mends {
      if edit rows_by_rework.get(change) is some(mended) { mended.push(row) }
    }
  }

  rows_by_rework
}
