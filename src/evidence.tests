import ./helpers { corrected }
import ./history { reviews_in }

test "a pair is needed only in rows that need both halves, and that no earlier rule has taken" {
  history = ["a", "b", "c"].map(
    value => corrected("", "x={value} |by={value}", "x={value.upper_ascii()}|by={value}")
  ) + [corrected("", "x=d|by=a", "x=D|by=a")]

  var evidence = Evidence(reviews_in(history), 1)
  number = evidence.sightings.find_where(sighting => {
    sighting.rework.first == :tidy_spaces and sighting.rework.then == :upper_case
  }) else panic("the pair was made")

  by_a = evidence.features.all.find_where(feature => feature.condition.text() == `by is "a"`)
    else panic("it's a feature")

  always = Draft { when: [], change: :rework(evidence.sightings[number].column, number) }
  narrow = Draft { ..always, when: [Feature(by_a)] }
  expect evidence.is_needed(narrow, 1) and not evidence.is_needed(narrow, 2)
  expect evidence.is_needed(always, 3)

  evidence.add_rule(narrow)
  expect evidence.is_needed(always, 2) and not evidence.is_needed(always, 3)
}
