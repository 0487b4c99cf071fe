// Says which of two rules is the better, by NOTES.md's rules for worth and for ties.

import ./evidence { Draft, Evidence }
import ./features { rank }

// A rule, with what it would do at the end of the list.
pub data Scored { draft: Draft, successes: Size, mistakes: Size, is_fallback: Bool = false }

// How many rows it changes. A narrower rule changes fewer.
pub fn Scored.breadth(self) -> Int { @successes + @mistakes }

// Relying on the rules above counts as a condition, though not towards the most that are allowed.
fn Scored.length(self) -> Int { @draft.length() + Int(@is_fallback) }

// Worth is never divided by less than one.
fn Scored.divisor(self) -> Int { max(@length(), 1) }

// A swap counts twice, so that it's preferred to writing each of its fields.
fn Scored.worth(self) -> Int {
  (@successes - @mistakes) * if @draft.change is :swap(_, _) { 2 } else { 1 }
}

// Is positive if this rule is worth more for each of its conditions than the other. By worth alone,
// a long rule would win by joining unrelated cases through a coincidence.
pub fn Scored.margin_over(self, other: Scored) -> Int {
  @worth() * other.divisor() - other.worth() * @divisor()
}

// The highest bar that this rule reaches. A swap isn't doubled, since a bar is for one edit.
pub fn Scored.height(self) -> F64 { F64(@successes - @mistakes) / F64(@divisor()) }

// Any two rules for an edit are told apart, so the best doesn't depend on the order of the search.
pub fn Scored.beats(self, rival: Scored?, evidence: Evidence) -> Bool {
  other = rival else return true
  margin = @margin_over(other)
  if margin != 0 { return margin > 0 }
  (@flaws(evidence), @draft.length(), @draft.features())
    < (other.flaws(evidence), other.draft.length(), other.draft.features())
}

// Between rules of equal worth, the one with the lesser of these is preferred. They are its length,
// its mistakes, whether it has an exception, its conditions on other fields, and its tests' ranks.
pub type Flaws = (Int, Int, Bool, Int, Int)

pub fn Scored.flaws(self, evidence: Evidence) -> Flaws {
  features = @draft.features()
  all = evidence.features.all
  columns = @draft.change.columns()
  on_other_fields = features.count(feature => not columns.has(all[feature].column))
  ranks = features.sum(feature => rank(all[feature].condition.test))
  (@length(), @mistakes, @draft.unless is not none, on_other_fields, ranks)
}
