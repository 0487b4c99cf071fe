// Says which of two rules is the better, by NOTES.md's rules for worth and for ties.

import ./evidence { Draft, Evidence }
import ./features { rank }

pub data Found { draft: Draft, successes: Size, mistakes: Size, is_fallback: Bool = false }

pub fn Found.changes(self) -> Int { @successes + @mistakes }

// Relying on the rules above counts as a condition, though not towards the most that are allowed.
fn Found.length(self) -> Int { @draft.length() + Int(@is_fallback) }

// Worth is never divided by less than one.
fn Found.divisor(self) -> Int { max(@length(), 1) }

// A swap counts twice, so that it's preferred to writing each of its fields.
fn Found.worth(self) -> Int {
  (@successes - @mistakes) * if @draft.change is :swap(_, _) { 2 } else { 1 }
}

// Is positive if this rule is worth more for each of its conditions than the other. By worth alone,
// a long rule would win by joining unrelated cases through a coincidence.
pub fn Found.lead_over(self, other: Found) -> Int {
  @worth() * other.divisor() - other.worth() * @divisor()
}

// The highest bar that this rule reaches. A swap isn't doubled, since a bar is for one edit.
pub fn Found.height(self) -> F64 { F64(@successes - @mistakes) / F64(@divisor()) }

// Any two rules for an edit are told apart, so the best doesn't depend on the order of the search.
pub fn Found.beats(self, rival: Found?, evidence: Evidence) -> Bool {
  other = rival else return true
  lead = @lead_over(other)
  if lead != 0 { return lead > 0 }
  (@flaws(evidence), @draft.length(), @draft.features())
    < (other.flaws(evidence), other.draft.length(), other.draft.features())
}

// Between rules of equal worth, the one with the lesser of these is preferred. They are its length,
// its mistakes, whether it has an exception, its conditions on other fields, and its tests' ranks.
pub type Flaws = (Int, Int, Bool, Int, Int)

pub fn Found.flaws(self, evidence: Evidence) -> Flaws {
  features = @draft.features()
  all = evidence.features.all
  columns = @draft.change.columns()
  on_other_fields = features.count(feature => not columns.has(all[feature].column))
  ranks = features.sum(feature => rank(all[feature].condition.test))
  (@length(), @mistakes, @draft.unless is not none, on_other_fields, ranks)
}
