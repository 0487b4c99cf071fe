import ./helpers { always, corrected, lookup, rework }
import ./history { Entry, reviews_in }

fn passes(rules: [Rule], history: [Entry], min_support: Int) -> Bool {
  all_have_grounds(rules, reviews_in(history), min_support)
}

test "variety is of the values that are left, by a rule's successes at its place" {
  upper = always(rework("a", :upper_case))
  history = [
    corrected("", "a=xy", "a=XY"),
    corrected("", "a=Xy", "a=XY"),
    corrected("", "a=z", "a=Z"),
    corrected("", "a=w", "a=V"),
  ]

  expect passes([upper], history, 2)
  expect not passes([upper], history, 3)
  expect not passes([lookup("a", "z", "Z"), upper], history, 1)
}

test "a fill needs variety too, and a replacement doesn't" {
  history = List.filled(5, corrected("", "a=1", "a=1|b=1"))
  expect not passes([always(:fill("b", "a"))], history, 1)
  expect passes([lookup("b", "", "1")], history, 5)
}

test "a pair needs successes that neither half would get" {
  pair = always(rework("a", :tidy_spaces, :upper_case))
  history = [
    corrected("", "a=x", "a=X"),
    corrected("", "a=Y ", "a=Y"),
    corrected("", "a=z ", "a=Z"),
  ]
  expect passes([pair], history, 1)
  expect not passes([pair], history, 2)
}
