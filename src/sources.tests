import random
import ./helpers { corrected }
import ./history { reviews_in }

// Clerks copy one answer into the blank, and this many others match it one time in five.
fn sources_kept(others: Size) -> List<Text> {
  var rng = random.new(1)
  history = List.filled_by(300, _ => {
    answer = rng.below(5)
    before = "real={answer}|" + List.filled_by(others, n => "q{n}={rng.below(5)}").join("|")
    corrected("", before, "{before}|blank={answer}")
  })

  reviews = reviews_in(history)
  grid = Grid(reviews)
  var edits = grid.edits()
  drop_chance_fills(edit edits, grid)
  edits.keys().filter_map(change => if change is :fill(_, source) {
    Text(grid.columns[source].name)
  } else {
    none
  })
}

test "sources that match by chance are dropped only if there are over ten, and a real one never is" {
  expect sources_kept(10).size == 11
  expect sources_kept(11) == ["real"]
}
