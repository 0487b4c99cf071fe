import ./evidence { Evidence }
import ./helpers { approved, corrected }
import ./history { reviews_in }

test "replacements, cleared fields, swaps and fills are found, with their rows" {
  history = [
    corrected("0", "b=UK|a=1", "b=GB|a=1"),
    approved("1", "a=1|b=UK"),
    corrected("2", "a=1|b=U.K.", "b=GB"),
    corrected("3", "b=x", "c=x"),
  ]

  reviews = reviews_in(history)
  evidence = Evidence(reviews, 1)
  expect evidence.grid.edits().map((change, rows) => "{evidence.action(change)} {rows}") == [
    `set b to "GB" [0, 2]`,
    "clear a [2]",
    "clear b [3]",
    `set c to "x" [3]`,
    "swap b with c [3]",
    "fill in c from b [3]",
  ]
}
