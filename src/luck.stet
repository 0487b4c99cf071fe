// The test for luck. The search tries so many rules that some meet the minimums by chance, so each
// condition has to show that it matters. Rules are counted alone, so no other rule affects this.

import big { Integer }
import ./evidence { Draft, Evidence }
import ./replay { Counts }
import ./settings { Settings }

// What rules do alone. That never changes, and many rules share a shorter one.
pub type AloneCache { counts: Map<Draft, Counts> }

pub fn AloneCache.new() -> AloneCache { AloneCache { counts: Map() } }

pub fn AloneCache.count(edit self, evidence: Evidence, draft: Draft) -> Counts {
  @counts.get_or_insert_by(draft, () => evidence.count_alone(draft))
}

pub fn is_more_than_luck(
  draft: Draft,
  evidence: Evidence,
  settings: Settings,
  edit alone: AloneCache,
) -> Bool {
  if evidence.asks_only_for_own_value(draft) { return true }
  counts = evidence.count_alone(draft)
  shorter_drafts(draft).all(shorter => {
    broader = alone.count(evidence, shorter)

    // With a condition that leaves out no record, it's just the shorter rule, and has to pass as
    // that. Otherwise 'starts with "12" and starts with "123"' would vouch for each other.
    is_padded =
      broader == counts and (shorter.change.is_rework_or_fill() or not shorter.when.is_empty())
    not is_padded and condition_passes(counts, broader, evidence.grid.row_count, settings)
  })
}

// Returns the rules that each lack one of this one's conditions, or its exception.
fn shorter_drafts(draft: Draft) -> List<Draft> {
  var all = draft.when.map(lacked => {
    Draft { ..draft, when: draft.when.filter(kept => kept != lacked) }
  })

  if draft.unless is not none { all.push(Draft { ..draft, unless: none }) }
  all
}

// `shorter` has the counts of the rule that lacks the condition.
fn condition_passes(rule: Counts, shorter: Counts, reviews: Size, settings: Settings) -> Bool {
  require reviews > 0

  if settings.is_accurate(shorter.successes, shorter.mistakes) { return true }

  // The table has the rule's successes and mistakes, and then the shorter rule's further ones.
  (a, b) = (rule.successes, rule.mistakes)
  (c, d) = (shorter.successes - a, shorter.mistakes - b)
  difference = product([a, d]).sub(product([b, c]))
  if difference.sign() <= 0 { return false }

  // Chi-square is the table's total times the difference squared, over the product of the sums
  // of its rows and columns.
  needed = reviews.bit_width() - 1
  numerator = difference.mul(difference).mul_int(a + b + c + d)
  numerator.compare(product([needed, a + b, c + d, a + c, b + d])) >= 0
}

fn product(factors: [Int]) -> Integer {
  var total = Integer.from_int(1)
  for factor in factors { total = total.mul_int(factor) }
  total
}
