fn passes(rule: (Size, Size), shorter: (Size, Size), reviews: Size) -> Bool {
  condition_passes(
    Counts { successes: rule.0, mistakes: rule.1 },
    Counts { successes: shorter.0, mistakes: shorter.1 },
    reviews,
    Settings {},
  )
}

test passes {
  // The shorter rule meets the minimum accuracy, and then just misses it.
  (5, 0), (95, 5), 100          => true
  (5, 0), (94, 5), 100          => false

  // Chi-square is exactly 6, and the logarithm is rounded down.
  (5, 0), (5, 1), 127           => true
  (5, 0), (5, 1), 128           => false

  // The difference is large, but the rule is the less accurate one.
  (600, 400), (1600, 400), 2000 => false

  // The shorter rule changes no further records.
  (9, 1), (9, 1), 1             => false
}

test "counts of billions don't overflow" {
  billion = 1_000_000_000
  expect passes((2 * billion, 0), (2 * billion, 2 * billion), 4 * billion)
  expect not passes((billion + 1, billion), (2 * billion, 2 * billion), 4 * billion)
}
