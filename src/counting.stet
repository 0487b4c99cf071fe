// Finds the features that are common among some rows.

import ./evidence { Evidence }
import ./features { Feature }
import ./grid { Edit, Row }
import ./row_sets { RowSet }

pub type FeatureCounter {
  counts: List<u32>,  // How many of some rows have each feature. They're all 0 between calls.
}

pub fn FeatureCounter.new(evidence: Evidence) -> FeatureCounter {
  FeatureCounter { counts: List.filled(evidence.features.all.size, u32(0)) }
}

// Returns the wanted features that at least `minimum` of the rows have, with their counts,
// commonest first. It leaves out those up to `after`.
pub fn FeatureCounter.common(
  edit self,
  evidence: Evidence,
  rows: RowSet,
  minimum: Int,
  is_wanted: fn(Feature) -> Bool,
  after: Int = -1,
) -> List<(Feature, Size)> {
  require minimum >= 1

  // A feature is quicker to count by its bits if it's likely to have one of the rows in every 64.
  (all, row_count) = (evidence.features.all, evidence.grid.row_count)
  first_by_bits = after + 1 + all[after + 1..].partition_point(feature => {
    not (rows.has_bits() and feature.rows.has_bits())
      or rows.size() * feature.rows.size() / row_count * 64 < row_count
  })

  var common = List<(Feature, Size)>()
  for feature in first_by_bits..all.size {
    if not is_wanted(Feature(feature)) { continue }
    count = rows.count_shared(all[feature].rows)
    if count >= minimum { common.push((Feature(feature), count)) }
  }

  for feature in @count_by_row(evidence, rows.list, after + 1, first_by_bits) {
    if @counts[feature] >= minimum and is_wanted(feature) {
      common.push((feature, @counts[feature]))
    }

    @counts[feature] = 0
  }

  common.sort_by_int(((_, count)) => -count)
  common
}

// The same, for just the features that could be in the edit's best rule.
pub fn FeatureCounter.worth_trying(
  edit self,
  evidence: Evidence,
  rows: RowSet,
  minimum: Int,
  change: Edit,
  after: Int = -1,
) -> List<(Feature, Size)> {
  features = evidence.features
  @common(evidence, rows, minimum, feature => features.is_worth_trying(feature, change), after)
}

// Counts the features from `start` to before `end`, and returns those that any of the rows has.
fn FeatureCounter.count_by_row(
  edit self,
  evidence: Evidence,
  rows: [Row],
  start: Int,
  end: Int,
) -> List<Feature> {
  var seen = List<Feature>()
  if start == end { return seen }
  for row in rows {
    features = evidence.features.of_row[row]
    for feature in reverse features[..features.partition_point(each => each < end)] {
      if feature < start { break }
      if @counts[feature] == 0 { seen.push(feature) }
      @counts[feature] += 1
    }
  }

  seen
}
