test "the minimums are exact, and are met by a tie" {
  settings = Settings { min_support: 19, min_accuracy: 0.95 }
  expect settings.accepts(19, 1)
  expect not settings.accepts(18, 0)
  expect not settings.accepts(37, 2)
  expect Settings { min_accuracy: 0.6666 }.accepts(6, 3)
  expect not Settings { min_accuracy: 0.6667 }.accepts(6, 3)
  expect not Settings { min_accuracy: 1 }.accepts(1_000_000, 1)
}

test "a rule that's wrong half of the time is never accepted" {
  settings = Settings { min_accuracy: each(0, 0.5) }
  expect settings.accepts(6, 5) and not settings.accepts(6, 6)
}
