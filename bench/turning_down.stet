// Turns down rules in a long list, and fails unless the right ones stay. Its argument is the number
// of reviews, which has to be 100,000 or so for each supplier to get a rule.

import fixrules { Condition, Entry, Rule, Settings }
import random
import ./invoices { arriving_record, supplier_number }
import ./timing { timed_learn }

const supplier_count = 2000

// Each supplier has its own account, apart from what comes through customs.
fn history_of(size: Int) -> List<Entry> {
  var rng = random.new(1), history = List<Entry>()
  for number in 0..size {
    var record = arriving_record(number, supplier_count, edit rng)
    record["account"] = ""

    var fixed = copy record
    fixed["account"] = if record["source"] == "customs" {
      "99"
    } else {
      "{4000 + supplier_number(record)}"
    }

    history.push(Entry { id: "{number}", record, status: :corrected(Moment.epoch(), fixed) })
  }

  history
}

fn filing(field: Str, value: Str, account: Str) -> Rule {
  Rule { when: [Condition { field, test: :equals(value) }], action: :replace("account", account) }
}

// With one condition, no supplier's rule can have customs as an exception.
fn timed_rules(history: [Entry], turned_down: [Rule]) -> List<Rule> {
  settings = Settings { max_conditions: 1, turned_down }
  timed_learn("{turned_down.size} turned down", history, Moment.epoch() + 1m, settings).rules()
}

fn main() -> u8 {
  [size] = Env.args().filter_map(arg => arg.to_int()) else {
    Log.line("usage: turning_down REVIEWS")
    return 2
  }

  history = history_of(size)
  customs = filing("source", "customs", "99")
  all = timed_rules(history, [])
  if all.size != supplier_count + 1 or all[0] != customs {
    Log.line("the planted rules weren't found")
    return 1
  }

  // Half of the suppliers' rules are turned down, among many that aren't proposed.
  stale = List.filled_by(20_000, n => filing("supplier", "Gone {n}", "{n}"))
  half = all.size / 2
  if timed_rules(history, stale + all[half..]) != all[..half] {
    Log.line("the other suppliers' rules didn't stay")
    return 1
  }

  // Nearly every other rule relies on this one. A few suppliers have little from customs.
  if timed_rules(history, [customs]).size > supplier_count / 50 {
    Log.line("rules stayed that needed the one for customs")
    return 1
  }

  0
}
