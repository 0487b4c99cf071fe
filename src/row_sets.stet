// A set of rows. The search spends most of its time counting the rows that two of them share, and
// can do that 64 rows at a time if both are large.

import bitset { BitSet }
import ./grid { Row, is_among }

// The list is ascending. `bits` has the same rows again, unless they're few.
pub type RowSet { pub readonly list: List<Row>, bits: BitSet? }

// It gets bits if it has at least one in `sparsest` of the `row_count` rows that there are.
pub fn RowSet.new(take list: List<Row>, row_count: Size, sparsest: Size) -> RowSet {
  if list.size * sparsest < row_count { return RowSet { list, bits: none } }
  var words = List.filled(row_count.ceil_div(64), u64(0))
  for row in list { words[row / 64] |= u64(1) << (row % 64) }
  RowSet { list, bits: BitSet.of_words(words) }
}

pub inline fn RowSet.size(self) -> Size { @list.size }

pub inline fn RowSet.has_bits(self) -> Bool { @bits is not none }

pub inline fn RowSet.has(self, row: Row) -> Bool {
  if @bits is some(bits) { bits.has(row) } else { is_among(row, @list) }
}

// Is the same for two sets just if their rows are, so long as they were made with the same
// sparsest.
pub fn RowSet.key(self) -> ([Row], [u64]) {
  if @bits is some(bits) { ([], bits.key()) } else { (@list, []) }
}

// Whether comparing its bits with another set's takes no more than this many steps.
fn RowSet.has_words_within(self, steps: Int) -> Bool {
  @bits is some(bits) and bits.key().size <= steps
}

// The factors in the next two only affect speed.
pub fn RowSet.count_shared(self, other: RowSet) -> Size {
  small = if @size() <= other.size() { self } else { other }
  large = if @size() <= other.size() { other } else { self }
  if large.bits is some(bits) {
    if small.bits is some(few) and small.has_words_within(small.size()) {
      return few.count_shared(bits)
    }

    return small.list.count(row => bits.has(row))
  }

  if small.bits is some(bits) and large.size() <= 16 * small.size() {
    return large.list.count(row => bits.has(row))
  }

  small.list.count(row => is_among(row, large.list))
}

pub type Side = inside | outside

// Counts its rows that are on one side of the other set, or returns none if that's over the limit.
pub fn RowSet.count_on(self, side: Side, other: RowSet, limit: Int) -> Size? {
  // Going row by row can stop early, which is quicker if the limit is low.
  goes_by_row = if other.has_bits() {
    not @has_words_within(8 * limit)
  } else {
    @size() <= other.size()
  }

  if goes_by_row {
    return count_up_to(limit, @list, row => other.has(row) == (side == :inside))
  }

  shared = @count_shared(other)
  count = if side == :inside { shared } else { @size() - shared }
  if count > limit { none } else { count }
}

// Returns none as soon as the count passes the limit, which is how most rules are ruled out.
pub fn count_up_to(limit: Int, rows: [Row], counts: fn(Row) -> Bool) -> Size? {
  var count = 0
  for row in rows {
    count += Int(counts(row))
    if count > limit { return none }
  }

  count
}
