// Works out which rule goes ahead of one that has to wait. It follows NOTES.md's rules for waiting.

import ./evidence { Draft }
import ./grid { Edit }
import ./openings { Opening, OpeningFinder }
import ./ranking { Scored }
import ./search { Search }
import ./targets { Targets }

type Queue {
  waiting: List<Draft>,            // Each waits for the next.
  aimed_rules: List<Scored> = [],  // Those of the echoes that were met on the way.
}

// Returns the rule to add next, if this one has to wait. The rule that goes ahead of it may have to
// wait in its turn, so this is the first in that queue that doesn't.
pub fn rule_ahead_of(draft: Draft, edit targets: Targets, edit finder: OpeningFinder) -> Draft? {
  var queue = Queue { waiting: [draft] }
  var next = try queue.makes_way_for(draft, edit targets, edit finder)
  loop {
    queue.waiting.push(next)
    next = queue.makes_way_for(next, edit targets, edit finder) else return next
  }
}

// Returns the rule that goes just ahead of the broad one. It's for the first edit that has a
// narrower rule.
fn Queue.makes_way_for(
  edit self,
  broad: Draft,
  edit targets: Targets,
  edit finder: OpeningFinder,
) -> Draft? {
  var openings = finder.openings_in(broad, targets.evidence, targets.settings.min_support)
  while next_in_turn(openings, edit targets) is some(at) {
    opening = openings.swap_remove(targets.change_of(at)) else panic("only these were allowed")
    if @rule_through(opening, at, edit targets) is some(rule) { return rule.draft }
  }

  none
}

// The edits are taken in the usual order, but echoes come last. An echo owes its worth to records
// that the broad rule gets right too, so going by that would split them among many arbitrary rules.
fn next_in_turn(openings: Map<Edit, Opening>, edit targets: Targets) -> Size? {
  targets.most_promising(change => openings.get(change)?.is_echo == false)
    else targets.most_promising(change => openings.has(change))
}

// Returns none unless the target has a narrower rule for the opening. Then its best rule goes
// ahead, unless that's another rule and is waiting already, which makes a circle.
fn Queue.rule_through(edit self, opening: Opening, at: Size, edit targets: Targets) -> Scored? {
  aimed = if opening.is_echo { rule_aimed_at(opening, at, edit targets) } else { none }
  if aimed is some(rule) { @aimed_rules.push(rule) }

  if targets.known_best(at) is some(best)
      and opening.admits(best, targets.evidence, targets.settings) {
    return best
  }

  narrower = try (aimed else targets.best_rule_for(at, opening))
  best = targets.best_rule(at) else panic("the edit has at least the narrower rule")
  if @waiting.has(best.draft) { @way_out_of_circle(narrower) } else { best }
}

// The narrower rule goes ahead, unless an echo on the way round has one that's narrower still.
fn Queue.way_out_of_circle(self, narrower: Scored) -> Scored {
  narrowest = @aimed_rules.min_by(rule => rule.breadth()) else return narrower
  if narrowest.breadth() < narrower.breadth() { narrowest } else { narrower }
}

// Returns an acceptable rule that the opening admits, whatever it's worth. It has the one condition
// that reaches most of the fixes, and the first in the index if several do.
fn rule_aimed_at(opening: Opening, at: Size, edit targets: Targets) -> Scored? {
  (evidence, settings, change) = (targets.evidence, targets.settings, targets.change_of(at))

  // This takes the first that's acceptable and not the best, so a repeat may be the one.
  fixes = evidence.set_of(opening.fixes)
  common = targets.work.counter.common(evidence, fixes, settings.min_support, _ => true)
  for (feature, _) in common.sorted_by(((feature, reached)) => (-reached, feature)) {
    var search = Search { evidence, settings, change, opening }
    search.try_single(feature, evidence.features.all[feature].rows.size(), edit targets.work)
    if search.best is some(scored) { return scored }
  }

  none
}
