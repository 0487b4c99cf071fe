// What the user asks of a rule.

import ./history { Share, whole_share }
import ./rules { Rule, are_same }

pub type Positive = Int where it >= 1

pub data Settings {
  min_support: Positive = 5,     // The fewest successes that a rule may have.
  min_accuracy: Share = 0.95,    // Successes, as a share of the records that the rule changes.
  max_conditions: Positive = 2,  // An exception is one too. More make the search much slower.
  tests_for_luck: Bool = true,   // Whether each condition has to matter more than luck would.
  turned_down: List<Rule> = [],  // These are left out of the report, and nothing takes their place.
}

pub fn Settings.turns_down(self, rule: Rule) -> Bool {
  claim result == @is_against(rule)

  @turned_down.any(unwanted => unwanted.is_same_as(rule))
}

// The same thing, as a definition for claims.
pub spec fn Settings.is_against(self, rule: Rule) -> Bool {
  any unwanted in @turned_down { are_same(unwanted, rule) }
}

// Whatever the minimum accuracy, a rule has to be right more often than it's wrong. Otherwise it
// could make more work than it saves.
pub fn Settings.max_mistakes(self, successes: Size) -> Int {
  needed = @min_accuracy.units
  if needed * 2 <= whole_share { return successes - 1 }
  Int(i128(successes) * (whole_share - needed) / needed)
}

pub fn Settings.is_accurate(self, successes: Size, mistakes: Size) -> Bool {
  successes > 0 and mistakes <= @max_mistakes(successes)
}

pub fn Settings.accepts(self, successes: Size, mistakes: Size) -> Bool {
  claim result == @is_met_by(successes, mistakes)

  successes >= @min_support and @is_accurate(successes, mistakes)
}

pub spec fn Settings.is_met_by(self, successes: Int, mistakes: Int) -> Bool {
  successes >= @min_support
    and successes * 10_000 >= @min_accuracy.units * (successes + mistakes)
    and successes > mistakes
}
