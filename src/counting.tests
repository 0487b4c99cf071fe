import random
import ./helpers { approved }
import ./history { reviews_in }

// One row in `rarity` is counted.
data Census { seed: u32, rarity: Rarity, minimum: Minimum }
type Rarity = Int where 1 <= it <= 60
type Minimum = Int where 1 <= it <= 6

// There are enough reviews, and rare enough values, for some features to be counted each way.
test "the common features are those that enough of the rows have" (census: Census) {
  var rng = random.new(census.seed)
  history =
    List.filled_by(200, _ => approved("", "a={rng.below(3)}|b={rng.below(1 + rng.below(40))}"))
  reviews = reviews_in(history)
  evidence = Evidence(reviews, 1)
  rows = List.filled_by(history.size, row => Row(row)).filter(_ => rng.below(census.rarity) == 0)

  var counter = FeatureCounter(evidence)
  for after in [-1, rng.below(evidence.features.all.size)] {
    var expected = List<(Feature, Size)>()
    for number in after + 1..evidence.features.all.size {
      count = rows.count(row => evidence.features.all[number].condition.holds(history[row].record))
      if count >= census.minimum { expected.push((Feature(number), count)) }
    }

    expect counter
        .common(evidence, evidence.set_of(rows), census.minimum, _ => true, after)
        .sorted()
      == expected
  }
}
