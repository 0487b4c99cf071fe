// Learns from a large made-up history, and fails unless it finds each habit that was planted.
// Its arguments are the number of reviews, and the most conditions that a rule may have.

import fixrules { Entry, Record, Settings }
import random
import ./invoices { arriving_record, supplier_number }
import ./planted { finds_all }
import ./timing { timed_learn }

const supplier_count = 300

fn clerk_fixes(record: Record, edit rng: random.Rng) -> Record {
  var fixed = copy record
  if record["country"] == "UK" and record["source"] != "customs" { fixed["country"] = "GB" }
  if record["phone"] == "N/A" { fixed["phone"] = "" }
  if record["country"] == "IE" and record["source"] == "scan" { fixed["currency"] = "EUR" }

  supplier = supplier_number(record)
  if supplier < 100 { fixed["account"] = "{4000 + supplier}" }

  // Nothing predicts these, and proving that is most of the search's work.
  if rng.below(20) == 0 { fixed["note"] = "" }
  if supplier >= 100 and rng.below(10) == 0 { fixed["account"] = "{1000 + rng.below(500)}" }
  fixed
}

fn main() -> u8 {
  [size, length] = Env.args().filter_map(arg => fixrules.Positive.of(try arg.to_int())) else {
    Log.line("usage: bench REVIEWS MAX_CONDITIONS")
    return 2
  }

  var rng = random.new(1), history = List<Entry>()
  for number in 0..size {
    record = arriving_record(number, supplier_count, edit rng)
    status: fixrules.Status =
      :corrected(Moment.epoch() + 1m * number, clerk_fixes(record, edit rng))
    history.push(Entry { id: "{number}", record, status })
  }

  cutoff = fixrules.cutoff_for_latest(history, 0.2) else panic("there are reviews")
  settings = Settings { min_support: 10, max_conditions: length }
  report = timed_learn("up to {length} conditions", history, cutoff, settings)
  Console.print("{report}")
  if finds_all(report, planted_rules()) { 0 } else { 1 }
}

fn planted_rules() -> List<Text> {
  var rules: List<Text> = [
    `When country is "UK", set country to "GB", unless source is "customs".`,
    `When phone is "N/A", clear phone.`,
    `When country is "IE" and source is "scan", set currency to "EUR".`,
  ]

  for supplier in 0..100 {
    rules.push(
      "When supplier is \"Supplier {supplier} Ltd\", set account to \"{4000 + supplier}\"."
    )
  }

  rules
}
