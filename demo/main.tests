import system { FakeLog, FakeStdout }

test "the demo finds the clerks' four habits, and leaves out the one that went stale" {
  var stdout = FakeStdout.new()
  with Console = edit stdout, Log = FakeLog.new() { main() }

  printed = stdout.out.utf8_lossy()
  expect printed.lines().filter(line => line.contains(". When ")) == [
    `1. When supplier is "Acme", set account to "4100".`,
    `2. When phone is "N/A", clear phone.`,
    `3. When email starts with "0", swap email with phone.`,
    `4. When country is "UK", set country to "GB", unless source is "customs".`,
  ]

  expect printed.lines().last_items(4) == [
    "With 3 of the rules, a new invoice changes like this:",
    "  country: UK -> GB",
    "  phone: ann@mail -> 0123456",
    "  email: 0123456 -> ann@mail",
  ]
}

const test_cutoff = Moment.epoch() + 24h

// Clerks put these invoices in an account, either before the cutoff or at it.
fn filed(copies: Size, supplier: Str, account: Str, is_held_aside: Bool) -> List<Entry> {
  record = invoice(supplier, "web", "GB", "", "")
  var after = copy record
  after["account"] = account
  at = if is_held_aside { test_cutoff } else { Moment.epoch() }
  List.filled(copies, Entry { id: supplier, record, status: :corrected(at, after) })
}

fn adopted_from(history: [Entry]) -> List<Rule> {
  rules_to_adopt(fixrules.learn(history, test_cutoff), history, test_cutoff)
}

test "not adopting one supplier's rule doesn't put its invoices in another's account" {
  history = filed(20, "Acme", "41", false)
    + filed(10, "Birch", "99", false)
    + filed(5, "Acme", "42", true)
    + filed(5, "Birch", "99", true)

  expect fixrules.apply(adopted_from(history), invoice("Acme", "web", "GB", "", ""))["account"]
    == ""
}

test "not adopting a supplier's rule doesn't leave its invoices to a fallback" {
  history = filed(20, "Acme", "41", false)
    + filed(5, "Acme", "42", true)
    + ["P", "Q", "R", "S", "T"].flat_map(name => filed(1, name, "99", false))
    + filed(60, "U", "99", true)

  expect fixrules.learn(history, test_cutoff).proposals[1].fallback is not none
  expect adopted_from(history).is_empty()
}

test "a rule that erases a value which clerks moved isn't adopted" {
  history = [(0, 20), (1, 5)].flat_map(((day, count)) => List.filled_by(count, n => {
    address = "u{day}{n}@mail"
    moved = invoice("Acme", "web", "GB", "", address)
    record = invoice("Acme", "web", "GB", address, "unknown")
    Entry { id: address, record, status: :corrected(Moment.epoch() + 24h * day, moved) }
  }))

  expect fixrules.learn(history, test_cutoff).rules().map(rule => rule.action) == [:clear("phone")]
  expect adopted_from(history).is_empty()
}

// A supplier's invoices, and whether it has moved to another account in the held-aside ones.
data Supplier { earlier: Copies, later: Copies, has_moved: Bool }
type Copies = Int where 0 <= it <= 20

test "the adopted rules are right nine times in ten, as a list" (all: [Supplier; 4]) {
  var earlier = List<Entry>(), later = List<Entry>()
  for number, supplier in all {
    earlier += filed(supplier.earlier, "S{number}", "{number}", false)
    later += filed(supplier.later, "S{number}", "{number + 10 * Int(supplier.has_moved)}", true)
  }

  adopted = adopted_from(earlier + later)
  for reviews in [earlier, later] {
    for tally in fixrules.measure(adopted, reviews).tallies {
      expect tally.successes.size > 9 * tally.mistakes.size
    }
  }
}
