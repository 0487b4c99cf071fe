// Builds the list of rules, by adding the best one that's left until none is good enough. A rule
// has to wait while a narrower one would put enough of its mistakes right.
//
// The search starts here. SEARCH.md relates its parts, and says what its words mean.

import ./evidence { Draft }
import ./history { Review }
import ./openings { OpeningFinder }
import ./rules { Rule }
import ./settings { Settings }
import ./targets { Targets }
import ./waiting { rule_ahead_of }

pub fn choose_rules(reviews: [Review], settings: Settings) -> List<Rule> {
  var targets = Targets(reviews, settings), finder = OpeningFinder()
  while next_best(edit targets) is some(best) {
    var has_waited = false
    while rule_ahead_of(best, edit targets, edit finder) is some(ahead) {
      targets.add_rule(ahead)
      has_waited = true
    }

    // Having waited, it may no longer be the best for its edit, so it has to compete again.
    if not has_waited { targets.add_rule(best) }
  }

  targets.rules
}

// Returns the best rule of the edit that promises most.
fn next_best(edit targets: Targets) -> Draft? {
  loop {
    at = try targets.most_promising(_ => true)
    if targets.best_rule(at) is some(best) { return best.draft }
  }
}
