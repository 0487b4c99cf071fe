import random
import ./helpers { corrected }
import ./history { reviews_in }

test "a pair is needed only in rows that need both halves, and that no earlier rule has taken" {
  history = ["a", "b", "c"].map(
    value => corrected("", "x={value} |by={value}", "x={value.upper_ascii()}|by={value}")
  ) + [corrected("", "x=d|by=a", "x=D|by=a")]

  var evidence = Evidence(reviews_in(history), 1)
  number = evidence.sightings.find_where(sighting => {
    sighting.rework.first == :tidy_spaces and sighting.rework.then == :upper_case
  }) else panic("the pair was made")

  by_a = evidence.features.all.find_where(feature => feature.condition.text() == `by is "a"`)
    else panic("it's a feature")

  always = Draft { when: [], change: :rework(evidence.sightings[number].column, number) }
  narrow = Draft { ..always, when: [Feature(by_a)] }
  expect evidence.is_needed(narrow, 1) and not evidence.is_needed(narrow, 2)
  expect evidence.is_needed(always, 3)

  evidence.add_rule(narrow)
  expect evidence.is_needed(always, 2) and not evidence.is_needed(always, 3)
}

// Few values have any one fault, so that a rework changes fewer rows than most conditions have.
test "a rework's rules have the same counts once its outcomes are cached" (seed: u32) {
  var rng = random.new(seed)
  history = List.filled_by(60, _ => {
    words = List.filled_by(2, _ => if rng.below(5) == 0 { "s{rng.below(3)}" } else { "-" })
    value = words.join(" ") + " ".repeat(rng.below(8) / 7)
    by = "by={rng.below(3)}"
    corrected("", "x={value}|{by}", "x={value.replace("s", "t").trim()}|{by}")
  })

  reviews = reviews_in(history)
  plain = Evidence(reviews, 1)
  var cached = Evidence(reviews, 1)
  for number, sighting in plain.sightings {
    change = Edit.rework(sighting.column, number)
    cached.cache_outcomes(change)
    expect cached.rows_made_in(change) == plain.rows_made_in(change)
    pick = Feature(rng.below(plain.features.all.size))
    for when in [List<Feature>(), [pick]] {
      draft = Draft { when, change }
      expect cached.count_alone(draft) == plain.count_alone(draft)
      expect cached.rows_changed_by(draft) == plain.rows_changed_by(draft)
    }
  }
}
