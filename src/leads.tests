import random
import ./helpers { corrected }
import ./history { Entry, Share, reviews_in }

// These have hundreds of reviews, since a lead has no slack until it has many mistakes.
data Muddle {
  seed: u32,
  reviews: Reviews,
  noise: Percent,
  support: Support,
  length: Length,
  tests_for_luck: Bool,
}

type Reviews = Int where 50 <= it <= 300
type Percent = Int where 0 <= it <= 30
type Support = Int where 1 <= it <= 5
type Length = Int where 1 <= it <= 3

// What clerks do depends on `who` and `how`, apart from some noise. Often most of them have one
// habit, which they skip for one `how`, so that the best rule has an exception.
fn history_of(muddle: Muddle, edit rng: random.Rng) -> List<Entry> {
  sameness = rng.below(10)
  habits = List.filled_by(12, _ => {
    if rng.below(9) < sameness { (0, 2) } else { (rng.below(5), rng.below(5)) }
  })

  List.filled_by(muddle.reviews, _ => {
    (who, how) = (rng.below(1 + rng.below(12)), rng.below(4))
    (x, y) = (["", "p", "q"][rng.below(3)], ["p", "r"][rng.below(2)])
    rest = "who={who % 3}-{who}|how={how}|ref={rng.below(8)}"
    habit = if how == 0 { habits[who].0 } else { habits[who].1 }
    fixed = match if rng.below(100) < muddle.noise { rng.below(5) } else { habit } {
      0 => "x={x}|y={y}"
      1 => "x={y}|y={x}"
      2 => "x=|y={y}"
      else => "x=q|y={y}"
    }

    corrected("", "x={x}|y={y}|{rest}", "{fixed}|{rest}")
  })
}

test "an edit's best rule is the same as if nothing had been remembered" (muddle: Muddle) {
  var rng = random.new(muddle.seed)
  history = history_of(muddle, edit rng)
  expect_no_effect_of_memory(muddle, history, edit rng)
}

test "a rework's or a fill's best rule is the same too" (muddle: Muddle) {
  var rng = random.new(muddle.seed)
  history = history_of(muddle, edit rng).map(entry => {
    :corrected(at, after) = entry.status else panic("they're all corrected")
    var typed = copy entry.record, fixed = copy entry.record
    typed["name"] = ["a", "B ", "c d", "e "][rng.below(4)] + "{rng.below(3)} ".repeat(rng.below(2))
    fixed["name"] = match after["x"] {
      "q" => typed["name"].trim().upper_ascii()
      "" => typed["name"].upper_ascii()
      else => typed["name"]
    }

    if after["x"] == "q" { fixed["copy"] = typed["ref"] }
    Entry { ..entry, record: typed, status: :corrected(at, fixed) }
  })

  expect_no_effect_of_memory(muddle, history, edit rng)
}

fn expect_no_effect_of_memory(muddle: Muddle, history: [Entry], edit rng: random.Rng) {
  accuracies: List<Share> = [0.5, 0.6, 0.75, 0.9, 1]
  settings = Settings {
    min_support: muddle.support,
    min_accuracy: accuracies[rng.below(accuracies.size)],
    max_conditions: muddle.length,
    tests_for_luck: muddle.tests_for_luck,
  }

  reviews = reviews_in(history)
  var evidence = Evidence(reviews, settings.min_support), work = Workspace(evidence)
  var edits = evidence.grid.edits()
  for number in 0..evidence.sightings.size {
    change = Edit.rework(evidence.sightings[number].column, number)
    evidence.cache_outcomes(change)
    edits[change] = evidence.rows_made_in(change)
  }

  var all_leads = edits.map((change, rows) => Leads(change, rows))
  for _ in 0..20 {
    var choices = List<Scored>()
    for edit leads in all_leads {
      var afresh = Leads(leads.change, edits[leads.change])
      best = leads.best_rule(evidence, settings, edit work)
      expect best == afresh.best_rule(evidence, settings, edit work)
      if best is some(scored) { choices.push(scored) }
    }

    // The smaller of two is added, so that the others are remembered for longer.
    a = rng.choice(choices) else break
    b = rng.choice(choices) else break
    evidence.add_rule(if a.successes < b.successes { a.draft } else { b.draft })
  }
}
