import ./helpers { always, corrected, equals, lookup, rework }
import ./history { Entry, reviews_in }

fn without_first(rules: [Rule], history: [Entry]) -> List<Rule> {
  settings = Settings { min_support: 2, min_accuracy: 0.6, turned_down: [rules[0]] }
  sift(rules, reviews_in(history), settings)
}

test "a rule isn't judged after one that has gone" {
  // Without the first rule, the second is mostly wrong, and would leave nothing to the third.
  rules = [lookup("a", "1", "x"), always(:replace("a", "y")), always(:replace("a", "x"))]
  history =
    List.filled(4, corrected("", "a=1", "a=x")) + List.filled(2, corrected("", "a=2", "a=y"))
  expect without_first(rules, history) == [rules[2]]
}

// The first rule keeps the swap from the records that are marked.
const before_last: List<Rule> = [
  Rule { when: [equals("mark", "m")], action: :clear("b") },
  Rule { when: [], action: :swap("a", "b") },
]

fn swaps() -> List<Entry> { List.filled(9, corrected("", "a=1|b=2", "a=2|b=1")) }

// Without the first rule, the swap takes this record from the last.
fn taken(before: Str, after: Str) -> Entry { corrected("", "a={before}|b=0|mark=m", "a={after}") }

// The swap would change nothing here, so the last rule keeps this record.
fn spared(before: Str, after: Str) -> Entry {
  corrected("", "a={before}|b={before}", "a={after}|b={before}")
}

// The last rule stays if it keeps the extra record, and goes if the swap takes that.
fn expect_last_needs(extra: (Str, Str), last: Rule, others: [Entry]) {
  rules = before_last + [last]
  expect without_first(rules, swaps() + others + [spared(extra.0, extra.1)]) == rules[1..]
  expect without_first(rules, swaps() + others + [taken(extra.0, extra.1)]) == [rules[1]]
}

test "a rule goes if a swap takes its support" {
  expect_last_needs(("x", "y"), lookup("a", "x", "y"), [spared("x", "y")])
}

test "a rework goes if a swap takes its variety" {
  last = always(rework("a", :upper_case))
  expect_last_needs(("y", "Y"), last, [spared("x", "X"), spared("x", "X")])
}

test "a pair goes if a swap takes the records that need both halves" {
  last = always(rework("a", :tidy_spaces, :upper_case))
  expect_last_needs(("z ", "Z"), last, [spared("x", "X"), spared("y ", "Y")])
}
