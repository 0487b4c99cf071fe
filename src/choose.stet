// Builds the list of rules, by adding the best one that's left until none is good enough. A rule
// has to wait while a narrower one would put enough of its mistakes right.

import ./evidence { Draft, Evidence }
import ./grid { Edit, Row }
import ./history { Review }
import ./leads { Leads }
import ./reworks { place }
import ./row_sets { count_up_to }
import ./rules { Action, Rule }
import ./search { Counter, Flaws, Found, Opening }
import ./settings { Settings }
import ./sources { drop_chance_fills }

// An edit that reviewers made often enough to have a rule. Unless it's fresh, `best` is only a hint
// of what it has to offer.
type Target { leads: Leads, best: Candidate? = none, state: State = :stale }

type State =
  | guessed  // It's a rework that has yet to be run over the rows.
  | stale    // It hasn't been searched since the list last gained a rule for one of its fields.
  | fresh

// Its flaws are worked out once, since it's compared with the others for each rule in the list.
type Candidate { found: Found, flaws: Flaws }

type Chooser {
  evidence: Evidence,
  settings: Settings,
  counter: Counter,
  targets: List<Target>,
  rules: List<Rule> = [],

  // By column and row, the needed reworks that would put it right, as of the first time that it was
  // a mistake. As the list grows, they can only get fewer.
  mends: Map<(Size, Row), List<Edit>> = Map(),
}

pub fn choose_rules(reviews: [Review], settings: Settings) -> List<Rule> {
  evidence = Evidence(reviews, settings.min_support)
  (counter, targets) = (Counter(evidence), targets_in(evidence, settings))
  var chooser = Chooser { evidence, settings, counter, targets }
  for at in 0..chooser.targets.size {
    if chooser.targets[at].best is none { chooser.refresh(at) }
  }

  while chooser.next_best() is some(best) {
    var has_waited = false
    while chooser.rule_ahead_of(best.draft) is some(narrower) {
      chooser.add(narrower)
      has_waited = true
    }

    // Having waited, it may no longer be the best for its edit, so it has to compete again.
    if not has_waited { chooser.add(best.draft) }
  }

  chooser.rules
}

fn Chooser.add(edit self, draft: Draft) {
  @evidence.add_rule(draft)
  @rules.push(@evidence.rule(draft))
  for edit target in @targets {
    if target.state == :fresh and target.leads.change.overlaps(draft.change) {
      target.state = :stale
    }
  }
}

fn Chooser.refresh(edit self, at: Size) {
  edit target = @targets[at]
  change = target.leads.change

  // A rework that's no longer needed can never have a rule, so it isn't worth running.
  always = Draft { when: [], change }
  if target.state == :guessed and @evidence.is_needed(always, @settings.min_support) {
    @evidence.cache_outcomes(change)
    target.leads = Leads(change, @evidence.rows_made_in(change))
  }

  target.best = target.leads.best_rule(@evidence, @settings, edit @counter)
    .map(found => Candidate { found, flaws: found.flaws(@evidence) })
  target.state = :fresh
}

// Returns the best rule of the edit that promises most.
fn Chooser.next_best(edit self) -> Found? {
  loop {
    at = try next_target(@targets, _ => true)
    if @targets[at].state == :fresh and @targets[at].best is some(best) { return best.found }
    @refresh(at)
  }
}

// Returns the rule to add next, if this one has to wait for a narrower one. That may have to wait
// in its turn.
fn Chooser.rule_ahead_of(edit self, draft: Draft) -> Draft? {
  var queue = Queue { waiting: [draft] }
  var next = try @makes_way_for(draft, edit queue)
  loop {
    queue.waiting.push(next)
    next = @makes_way_for(next, edit queue) else return next
  }
}

// Each rule waits for the next. If they come round in a circle, the narrowest way out is taken.
type Queue { waiting: List<Draft>, ways_out: List<Found> = [] }

// Finds an edit with a narrower rule that would put this one's mistakes right. That edit's best
// rule goes first, as it always does, unless it's waiting too.
fn Chooser.makes_way_for(edit self, broad: Draft, edit queue: Queue) -> Draft? {
  var openings = @openings_in(broad)
  while @next_opening(openings) is some(at) {
    // An edit that had no rule is slow to search in full, so that's put off until it's needed.
    if @targets[at].state != :fresh and @targets[at].best is not none {
      @refresh(at)
      continue
    }

    target = @targets[at]
    change = target.leads.change
    opening = openings.swap_remove(change) else panic("only these were allowed")
    aimed = if opening.is_echo {
      opening.rule_aimed_at(change, @evidence, @settings, edit @counter)
    } else {
      none
    }

    if aimed is some(found) { queue.ways_out.push(found) }
    if target.best is some(best) and opening.admits(best.found, @evidence, @settings) {
      return best.found.draft
    }

    narrower = aimed
      else target.leads.best_rule_for(opening, @evidence, @settings, edit @counter)
      else continue
    if target.state != :fresh { @refresh(at) }
    best = @targets[at].best else panic("the edit has at least the narrower rule")
    if not queue.waiting.has(best.found.draft) { return best.found.draft }
    if queue.ways_out.min_by(found => found.changes()) is some(way_out) {
      if way_out.changes() < narrower.changes() { return way_out.draft }
    }

    return narrower.draft
  }

  none
}

// An echo owes its worth to records that the broad rule gets right too. Going by that worth would
// split those records among many arbitrary rules, so echoes come last.
fn Chooser.next_opening(self, openings: Map<Edit, Opening>) -> Size? {
  next_target(@targets, change => openings.get(change)?.is_echo == false)
    else next_target(@targets, change => openings.has(change))
}

// Returns the edits that would put right at least the minimum support of the rule's mistakes.
fn Chooser.openings_in(edit self, broad: Draft) -> Map<Edit, Opening> {
  changed = @evidence.rows_changed_by(broad)
  mistakes = changed.filter(row => @evidence.outcome(broad.change, row) == :mistake)
  var openings = Map<Edit, Opening>()
  if mistakes.size < @settings.min_support { return openings }

  var candidates = @evidence.grid.edits_in(mistakes)
  for column in broad.change.columns() {
    for change, rows in take @reworks_in(column, mistakes) { candidates[change] = rows }
  }

  for change, made_in in candidates {
    if not change.overlaps(broad.change) { continue }
    fixes = made_in.filter(row => @evidence.outcome(change, row) == :success)
    if fixes.size < @settings.min_support { continue }
    is_echo = change.is_general()
      and count_up_to(fixes.size, changed, row => {
        @evidence.outcome(broad.change, row) == :success
          and @evidence.outcome(change, row) == :success
      }) is none

    openings[change] = Opening { fixes, broad_changes: changed.size, is_echo }
  }

  openings
}

// Returns the column's reworks that are still needed, each with those of the rows that it gets
// right.
fn Chooser.reworks_in(edit self, column: Size, rows: [Row]) -> Map<Edit, List<Row>> {
  var rows_by_rework = Map<Edit, List<Row>>()
  for number, sighting in @evidence.sightings {
    draft = Draft { when: [], change: :rework(sighting.column, number) }
    if sighting.column == column and @evidence.is_needed(draft, @settings.min_support) {
      rows_by_rework[draft.change] = []
    }
  }

  needed = rows_by_rework.keys()
  for row in rows {
    mends = @mends.get_or_insert_by((column, row), () => {
      needed.filter(change => @evidence.outcome(change, row) == :success)
    })

    for change in mends {
      if edit rows_by_rework.get(change) is some(mended) { mended.push(row) }
    }
  }

  rows_by_rework
}

// The first wins a tie, so they're sorted by preference, and never by the order of the reviews.
fn targets_in(evidence: Evidence, settings: Settings) -> List<Target> {
  var edits = evidence.grid.edits()
  edits.retain((change, rows) => {
    rows.size >= settings.min_support
      and evidence.has_grounds(Draft { when: [], change }, rows, settings.min_support)
  })

  if settings.tests_for_luck { drop_chance_fills(edit edits, evidence.grid) }
  var targets = edits.map((change, rows) => Target { leads: Leads(change, rows) })

  // There can be thousands of reworks, whose rows mostly go to the first rule for their field. So
  // each starts with the best that it could possibly do, and is searched only if that's enough.
  for number, sighting in evidence.sightings {
    draft = Draft { when: [], change: :rework(sighting.column, number) }
    found = Found { draft, successes: sighting.most_successes, mistakes: 0 }
    targets.push(Target {
      leads: Leads(draft.change, sighting.needed_in),
      best: Candidate { found, flaws: found.flaws(evidence) },
      state: :guessed,
    })
  }

  targets.sorted_by(target => {
    action = evidence.action(target.leads.change)
    (preference(action), action.text())
  })
}

// Whole values and swaps come first, and then single reworks, fills and pairs.
fn preference(action: Action) -> (Int, Int, Int) {
  match action {
    :replace(_, _) | :clear(_) | :swap(_, _) => (0, 0, 0)
    :rework(_, how) => if how.then is some(second) {
      (3, place(how.first), place(second))
    } else {
      (1, place(how.first), 0)
    }
    :fill(_, _) => (2, 0, 0)
  }
}

// Returns the target that promises most. One that had no rule comes last, but is still searched
// again if it's stale, since a new rule may have taken the rows that it got wrong.
fn next_target(targets: [Target], is_allowed: fn(Edit) -> Bool) -> Size? {
  var next: Size? = none
  for at, target in targets {
    if target.best is none and target.state == :fresh { continue }
    if not is_allowed(target.leads.change) { continue }
    if next is some(leader) and not target.promises_more(targets[leader]) { continue }
    next = at
  }

  next
}

fn Target.promises_more(self, other: Target) -> Bool {
  best = @best else return false
  rival = other.best else return true
  lead = best.found.lead_over(rival.found)
  if lead != 0 { lead > 0 } else { best.flaws < rival.flaws }
}
