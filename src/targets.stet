// Keeps the best rule for each edit while the list grows. An edit is searched again only when its
// answer is needed.

import ./evidence { Draft, Evidence }
import ./grid { Edit }
import ./history { Review }
import ./leads { Leads }
import ./openings { Opening }
import ./ranking { Flaws, Scored }
import ./reworks { place }
import ./rules { Action, Rule }
import ./search { Workspace }
import ./settings { Settings }
import ./sources { drop_chance_fills }

pub type Targets {
  pub readonly evidence: Evidence,
  pub readonly settings: Settings,
  pub readonly rules: List<Rule> = [],  // The list so far.
  pub work: Workspace,
  all: List<Target>,
}

// An edit that reviewers made often enough to have a rule. Unless it's fresh, `best` is only a hint
// of what it has to offer.
type Target { leads: Leads, best: Ranked? = none, state: State = :stale }

type State =
  | guessed  // It's a rework that has yet to be run over the rows.
  | stale    // It hasn't been searched since the list last gained a rule for one of its fields.
  | fresh

// Its flaws are worked out once, since it's compared with the others for each rule in the list.
type Ranked { scored: Scored, flaws: Flaws }

pub fn Targets.new(reviews: [Review], settings: Settings) -> Targets {
  evidence = Evidence(reviews, settings.min_support)
  (work, all) = (Workspace(evidence), targets_in(evidence, settings))
  var targets = Targets { evidence, settings, work, all }
  for at in 0..targets.all.size {
    if targets.all[at].state != :guessed { targets.refresh(at) }
  }

  targets
}

// The first wins a tie, so they're sorted by preference, and never by the order of the reviews.
fn targets_in(evidence: Evidence, settings: Settings) -> List<Target> {
  var edits = evidence.grid.edits()
  edits.retain((change, rows) => {
    rows.size >= settings.min_support
      and evidence.has_grounds(Draft { when: [], change }, rows, settings.min_support)
  })

  if settings.tests_for_luck { drop_chance_fills(edit edits, evidence.grid) }
  var targets = edits.map((change, rows) => Target { leads: Leads(change, rows) })

  // There can be thousands of reworks, whose rows mostly go to the first rule for their field. So
  // each starts with the best that it could possibly do, and is searched only if that's enough.
  for number, sighting in evidence.sightings {
    draft = Draft { when: [], change: :rework(sighting.column, number) }
    scored = Scored { draft, successes: sighting.most_successes, mistakes: 0 }
    targets.push(Target {
      leads: Leads(draft.change, sighting.needed_in),
      best: Ranked { scored, flaws: scored.flaws(evidence) },
      state: :guessed,
    })
  }

  targets.sorted_by(target => {
    action = evidence.action(target.leads.change)
    (preference(action), action.text())
  })
}

// Whole values and swaps come first, and then single reworks, fills and pairs.
fn preference(action: Action) -> (Int, Int, Int) {
  match action {
    :replace(_, _) | :clear(_) | :swap(_, _) => (0, 0, 0)
    :rework(_, how) => if how.then is some(second) {
      (3, place(how.first), place(second))
    } else {
      (1, place(how.first), 0)
    }
    :fill(_, _) => (2, 0, 0)
  }
}

// Puts the rule at the end of the list.
pub fn Targets.add_rule(edit self, draft: Draft) {
  @evidence.add_rule(draft)
  @rules.push(@evidence.rule(draft))
  for edit target in @all {
    if target.state == :fresh and target.leads.change.overlaps(draft.change) {
      target.state = :stale
    }
  }
}

// Returns the allowed target with the best rule. After those come the stale ones that had no rule,
// since a new rule may have taken the rows that they got wrong. They're slow to search in full, so
// that's left until `best_rule` is asked for.
pub fn Targets.most_promising(edit self, is_allowed: fn(Edit) -> Bool) -> Size? {
  loop {
    at = try @most_promising_by_hints(is_allowed)
    if @all[at].state == :fresh or @all[at].best is none { return at }
    @refresh(at)
  }
}

fn Targets.most_promising_by_hints(self, is_allowed: fn(Edit) -> Bool) -> Size? {
  var next: Size? = none
  for at, target in @all {
    if target.best is none and target.state == :fresh { continue }
    if not is_allowed(target.leads.change) { continue }
    if next is some(so_far) and not target.promises_more(@all[so_far]) { continue }
    next = at
  }

  next
}

fn Target.promises_more(self, other: Target) -> Bool {
  best = @best else return false
  rival = other.best else return true
  margin = best.scored.margin_over(rival.scored)
  if margin != 0 { margin > 0 } else { best.flaws < rival.flaws }
}

pub fn Targets.change_of(self, at: Size) -> Edit { @all[at].leads.change }

// Returns the target's best rule, if that's known without a search.
pub fn Targets.known_best(self, at: Size) -> Scored? {
  if @all[at].state == :fresh { @all[at].best?.scored } else { none }
}

pub fn Targets.best_rule(edit self, at: Size) -> Scored? {
  if @all[at].state != :fresh { @refresh(at) }
  @known_best(at)
}

// Returns the best of the target's rules that the opening admits.
pub fn Targets.best_rule_for(edit self, at: Size, opening: Opening) -> Scored? {
  @all[at].leads.best_rule_for(opening, @evidence, @settings, edit @work)
}

fn Targets.refresh(edit self, at: Size) {
  edit target = @all[at]
  change = target.leads.change

  // A rework that's no longer needed can never have a rule, so it isn't worth running.
  always = Draft { when: [], change }
  if target.state == :guessed and @evidence.is_needed(always, @settings.min_support) {
    @evidence.cache_outcomes(change)
    target.leads = Leads(change, @evidence.rows_made_in(change))
  }

  target.best = target.leads.best_rule(@evidence, @settings, edit @work)
    .map(scored => Ranked { scored, flaws: scored.flaws(@evidence) })
  target.state = :fresh
}
