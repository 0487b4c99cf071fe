// Learns from a year of made-up invoices, and then uses the rules that held up on a new one.

import fixrules { Entry, Record, Report, Rule, Settings }
import random

const suppliers: List<Text> = ["Acme", "Birch & Co", "Corvid Ltd", "Dunmore", "Elm Foods"]
const sources: List<Text> = ["web", "post", "email", "scan", "customs"]

fn invoice(supplier: Str, source: Str, country: Str, phone: Str, email: Str) -> Record {
  var record = Record()
  record["supplier"] = supplier
  record["source"] = source
  record["country"] = country
  record["phone"] = phone
  record["email"] = email
  record["account"] = ""
  record
}

fn arriving_invoice(edit rng: random.Rng) -> Record {
  phone = if rng.below(10) == 0 { "N/A" } else { "0{100_000 + rng.below(900_000)}" }
  email = "desk{rng.below(900)}@mail{rng.below(900)}"
  country = ["GB", "GB", "GB", "UK", "IE", "FR"][rng.below(6)]
  (supplier, source) = (suppliers[rng.below(5)], sources[rng.below(5)])
  if phone != "N/A" and rng.below(20) == 0 {
    invoice(supplier, source, country, email, phone)
  } else {
    invoice(supplier, source, country, phone, email)
  }
}

// These are the habits that nobody wrote down. Late in the year, Acme moves to another account.
fn clerk_fixes(record: Record, day: Int) -> Record {
  var fixed = copy record
  if record["country"] == "UK" and record["source"] != "customs" { fixed["country"] = "GB" }
  if record["phone"] == "N/A" { fixed["phone"] = "" }
  if record["supplier"] == "Acme" {
    fixed["account"] = if day < 340 { "4100" } else { "4200" }
  }

  if record["phone"].contains("@") {
    fixed["phone"] = record["email"]
    fixed["email"] = record["phone"]
  }

  fixed
}

fn year_of_invoices() -> List<Entry> {
  var rng = random.new(7), history = List<Entry>()
  for number in 0..3650 {
    day = number / 10
    at = Moment.epoch() + 24h * day
    record = arriving_invoice(edit rng)
    history.push(Entry {
      id: "inv-{number}",
      record,
      status: match rng.below(100) {
        0..=19 => :unreviewed
        20 => :approved(at)  // Now and then, a clerk misses what needed fixing.
        else => :corrected(at, clerk_fixes(record, day))
      },
    })
  }

  history
}

// Which proposals to adopt is a person's decision. This one wants nine right in ten, on both sides
// of the cutoff, and no lost values. Dropping a rule can change what the others do, so they're
// measured again.
fn rules_to_adopt(report: Report, history: [Entry], cutoff: Moment) -> List<Rule> {
  earlier =
    history.filter(entry => entry.status is :approved(at) | :corrected(at, _) and at < cutoff)
  later =
    history.filter(entry => entry.status is :approved(at) | :corrected(at, _) and at >= cutoff)

  var rules = report.rules()
  while (first_weak_rule(rules, later) else first_weak_rule(rules, earlier)) is some(at) {
    _ = rules.remove(at)
  }

  rules
}

fn first_weak_rule(rules: [Rule], history: [Entry]) -> Size? {
  tallies = fixrules.measure(rules, history).tallies
  tallies.find_where(tally => {
    tally.successes.size <= 9 * tally.mistakes.size or not tally.losses.is_empty()
  })
}

fn main() {
  history = year_of_invoices()
  cutoff = fixrules.cutoff_for_latest(history, 0.2) else panic("the demo has reviews")
  report = fixrules.learn(history, cutoff, Settings { min_support: 20, min_accuracy: 0.95 })
  Console.print("{report}")

  adopted = rules_to_adopt(report, history, cutoff)
  arrived = invoice("Acme", "web", "UK", "ann@mail", "0123456")
  Console.print("\nWith {adopted.size} of the rules, a new invoice changes like this:")
  for field, value in fixrules.apply(adopted, arrived) {
    if value != arrived[field] { Console.print("  {field}: {arrived[field]} -> {value}") }
  }
}
