import random

// One row in `rarity` is in the set.
data Draw { seed: u32, rarity: Rarity, has_bits: Bool }
type Rarity = Int where 1 <= it <= 200
type RowCount = Int where 1 <= it <= 2000

fn set_of(draw: Draw, row_count: Size) -> RowSet {
  var rng = random.new(draw.seed)
  rows = List.filled_by(row_count, row => Row(row)).filter(_ => rng.below(draw.rarity) == 0)
  RowSet(rows, row_count, if draw.has_bits { row_count } else { 0 })
}

test "counts are those of the lists, however the sets are kept" (a: Draw, b: Draw, rows: RowCount) {
  (ours, theirs) = (set_of(a, rows), set_of(b, rows))
  shared = Set.of(ours.list).intersection(Set.of(theirs.list)).size
  expect ours.count_shared(theirs) == shared
  for (side, count) in [(Side.inside, shared), (Side.outside, ours.size() - shared)] {
    for limit in [0, max(count - 1, 0), count, rows] {
      expect ours.count_on(side, theirs, limit) == if count > limit { none } else { some(count) }
    }
  }
}
