// Learns, with the default settings, from a made-up history that's large in one particular way. It
// fails unless it finds each habit that was planted, and few others. Its argument names a shape.

import fixrules { Entry, Record, Settings }
import random
import ./invoices { arriving_record, supplier_number }
import ./planted { finds_all, finds_few_others }
import ./timing { timed_learn }

table Shape       | reviews: Size | suppliers: Size {
  // Thousands of rules share a few actions.
  shared_accounts | 100_000       | 3000
  // Thousands of rules have an action each.
  own_accounts    | 60_000        | 2000
  // Nearly all suppliers share an account, whose rule has to wait for hundreds of narrower ones.
  big_default     | 100_000       | 5000
  // Many rules have mistakes that belong in an account which has no rule.
  stray_default   | 100_000       | 100
  // A habit is just short of the minimum accuracy, so thousands of rules fit it by chance.
  missed_fixes    | 60_000        | 20
  // There are thousands of field names, and each record has a few of them.
  many_fields     | 20_000        | 20
  // Each record has a text of 100 words.
  long_notes      | 20_000        | 20
  // Clerks retype several fields in ways that no rework explains.
  retyped_values  | 60_000        | 20
  // Several fields are badly typed, and one has dozens of pairs that wait for each other.
  typing_faults   | 100_000       | 20
  // Many fields share a few values, and nothing predicts how clerks fill in a blank one.
  survey          | 5000          | 20
}

// Returns the record as it arrived, and as a clerk left it. So does each shape's function below.
fn review(shape: Shape, number: Int, edit rng: random.Rng) -> (Record, Record) {
  var record = arriving_record(number, shape.suppliers, edit rng)
  record["account"] = ""
  match shape {
    :shared_accounts | :own_accounts | :big_default => (record, usually_fixed(shape, record))
    :stray_default => stray_default(record, number, edit rng)
    :missed_fixes => missed_fixes(record, edit rng)
    :many_fields => many_fields(record, edit rng)
    :long_notes => long_notes(record, edit rng)
    :retyped_values => retyped_values(record, number, edit rng)
    :typing_faults => typing_faults(record, edit rng)
    :survey => survey(record, edit rng)
  }
}

// Clerks make these fixes in every shape.
fn usually_fixed(shape: Shape, record: Record) -> Record {
  var fixed = copy record
  if record["country"] == "UK" { fixed["country"] = "GB" }
  if account_of(shape, supplier_number(record)) is some(account) { fixed["account"] = account }
  fixed
}

fn stray_default(take record: Record, number: Int, edit rng: random.Rng) -> (Record, Record) {
  if number % 2 == 0 { record["supplier"] = "Supplier {number * 10} Ltd" }
  var fixed = usually_fixed(:stray_default, record)
  if rng.below(100) < if fixed["account"] == "" { 90 } else { 2 } { fixed["account"] = "99" }
  (record, fixed)
}

fn missed_fixes(take record: Record, edit rng: random.Rng) -> (Record, Record) {
  record["terms"] = "none"
  var fixed = usually_fixed(:missed_fixes, record)
  if rng.below(10) != 0 { fixed["terms"] = "30 days" }
  (record, fixed)
}

fn many_fields(take record: Record, edit rng: random.Rng) -> (Record, Record) {
  for _ in 0..5 { record["extra{rng.below(3000)}"] = "{rng.below(20)}" }
  (record, usually_fixed(:many_fields, record))
}

fn long_notes(take record: Record, edit rng: random.Rng) -> (Record, Record) {
  record["note"] = List.filled_by(100, _ => "word{rng.below(1 + rng.below(5000))}").join(" ")
  (record, usually_fixed(:long_notes, record))
}

fn retyped_values(take record: Record, number: Int, edit rng: random.Rng) -> (Record, Record) {
  var fixed = usually_fixed(:retyped_values, record)
  other = arriving_record(number, Shape.retyped_values.suppliers, edit rng)
  for field in ["street", "postcode", "email", "amount"] {
    if rng.below(4) == 0 { fixed[field] = other[field] }
  }

  (record, fixed)
}

const abbreviations = 20

fn typing_faults(take record: Record, edit rng: random.Rng) -> (Record, Record) {
  word = if rng.below(10) == 0 { 0 } else { rng.below(abbreviations) }
  record["street"] = "{rng.below(200)} Road{rng.below(3000)} Long{word}"
  var fixed = usually_fixed(:typing_faults, record)
  fixed["reply_to"] = record["email"]

  // The faults go in last, so the clerk's copy doesn't have them.
  if rng.below(10) == 0 { record["postcode"] = record["postcode"].lower_ascii() }
  if rng.below(10) == 0 { record["postcode"] += " " }
  if rng.below(30) == 0 { record["street"] = record["street"].replace("Long", "Short") }
  if rng.below(10) == 0 { record["street"] += " " }
  (record, fixed)
}

fn survey(take record: Record, edit rng: random.Rng) -> (Record, Record) {
  for question in 1..80 { record["q{question}"] = "{rng.below(5)}" }
  if rng.below(10) != 0 { record["q0"] = "{rng.below(5)}" }
  var fixed = usually_fixed(:survey, record)
  if not record.has("q0") { fixed["q0"] = "{rng.below(5)}" }
  (record, fixed)
}

fn account_of(shape: Shape, supplier: Int) -> Text? {
  if shape == :big_default {
    return if supplier % 29 == 0 { "{4000 + supplier}" } else { "99" }
  }

  // Clerks leave one supplier in ten without an account.
  if supplier % 10 == 0 { return none }
  var rng = random.new(u32(supplier))
  "{4000 + if shape == :shared_accounts { rng.below(5) } else { supplier }}"
}

fn planted_rules(shape: Shape) -> List<Text> {
  var rules: List<Text> = [`When country is "UK", set country to "GB".`]
  if shape == :big_default { rules.push(`When account is blank, set account to "99".`) }
  if shape == :typing_faults {
    rules.push("Always tidy the spaces in postcode and then make postcode upper case.")
    rules.push("Always fill in reply_to from email.")
    for n in 0..abbreviations {
      // The first is the commonest, so its rule also takes the streets that only need tidying.
      start = if n == 0 { "Always" } else { "When street has the word \"Short{n}\"," }
      rules.push(
        "{start} tidy the spaces in street and then replace the word \"Short{n}\" with \"Long{n}\" in street."
      )
    }
  }

  for supplier in 0..shape.suppliers {
    account = account_of(shape, supplier) else continue
    if account == "99" { continue }
    rules.push("When supplier is \"Supplier {supplier} Ltd\", set account to \"{account}\".")
  }

  rules
}

fn main() -> u8 {
  [shape] = Env.args().filter_map(arg => Shape.from_name("{arg}")) else {
    Log.line("usage: shapes {Shape.all.map(each => each.name).join("|")}")
    return 2
  }

  var rng = random.new(1), history = List<Entry>()
  for number in 0..shape.reviews {
    (record, fixed) = review(shape, number, edit rng)
    status: fixrules.Status = :corrected(Moment.epoch() + 1m * number, fixed)
    history.push(Entry { id: "{number}", record, status })
  }

  cutoff = fixrules.cutoff_for_latest(history, 0.2) else panic("there are reviews")
  report = timed_learn(shape.name, history, cutoff, Settings {})
  planted = planted_rules(shape)
  (has_all, has_few_others) = (finds_all(report, planted), finds_few_others(report, planted, 5))
  if has_all and has_few_others { 0 } else { 1 }
}
