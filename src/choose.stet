// Builds the list of rules, by adding the best one that's left until none is good enough.

import ./evidence { Evidence }
import ./history { Review }
import ./leads { Leads }
import ./rules { Rule }
import ./search { Counter, Flaws, Found }
import ./settings { Settings }

// An edit that reviewers made often enough to have a rule. Its best rule goes stale when the list
// gains one for the same field, and then serves only as a guess at what it has to offer.
type Target { leads: Leads, best: Candidate? = none, is_stale: Bool = true }

// Its flaws are worked out once, since it's compared with the others for each rule in the list.
type Candidate { found: Found, flaws: Flaws }

pub fn choose_rules(reviews: [Review], settings: Settings) -> List<Rule> {
  var evidence = Evidence(reviews, settings.min_support), counter = Counter(evidence)
  var targets = targets_in(evidence, settings), rules = List<Rule>()
  for edit target in targets { target.refresh(evidence, settings, edit counter) }

  while next_target(targets) is some(at) {
    edit target = targets[at]
    if target.is_stale {
      target.refresh(evidence, settings, edit counter)
    } else if target.best is some(best) {
      draft = best.found.draft
      evidence.add_rule(draft)
      rules.push(evidence.rule(draft))
      mark_stale(edit targets, draft.change.columns())
    }
  }

  rules
}

fn Target.refresh(edit self, evidence: Evidence, settings: Settings, edit counter: Counter) {
  @best = @leads.best_rule(evidence, settings, edit counter)
    .map(found => Candidate { found, flaws: found.flaws(evidence) })
  @is_stale = false
}

// They're sorted so that ties don't depend on the order of the reviews.
fn targets_in(evidence: Evidence, settings: Settings) -> List<Target> {
  var targets = List<Target>()
  for change, rows in evidence.grid.edits() {
    if rows.size >= settings.min_support { targets.push(Target { leads: Leads(change, rows) }) }
  }

  targets.sorted_by(target => evidence.grid.action(target.leads.change).text())
}

// Returns the target that promises most. One that had no rule comes last, but is still searched
// again if it's stale, since a new rule may have taken the rows that it got wrong.
fn next_target(targets: [Target]) -> Size? {
  var next: Size? = none
  for at, target in targets {
    if target.best is none and not target.is_stale { continue }
    if next is some(leader) and not target.promises_more(targets[leader]) { continue }
    next = at
  }

  next
}

fn Target.promises_more(self, other: Target) -> Bool {
  best = @best else return false
  rival = other.best else return true
  lead = best.found.lead_over(rival.found)
  if lead != 0 { lead > 0 } else { best.flaws < rival.flaws }
}

fn mark_stale(edit targets: [Target], columns: [Size]) {
  for edit target in targets {
    if target.leads.change.columns().any(column => columns.has(column)) { target.is_stale = true }
  }
}
