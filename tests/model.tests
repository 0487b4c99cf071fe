// A small world of records, and a slow, plain account of what rules do in it. It's written from the
// README, and uses the package's data types but none of its functions.

import fixrules { Action, Condition, Entry, Record, Rework, Rule, Share, Step, Tally, Test }
import unicode

// There are few fields and values, so that generated records often agree.
pub type Field = a | b | c

pub table Value | written: Str {
  blank         | ""
  one           | "1"
  ex            | "x"
  mixed         | "x-1"
}

pub data Row { a: Value, b: Value, c: Value }

pub type Fate =
  | unreviewed
  | approved
  | written(Field, Value)
  | swapped(Field)
  | filled(Field)
  | redone(Row)

pub data Case { row: Row, fate: Fate, day: Day }
pub type Day = Int where 0 <= it <= 3

pub fn moment_of(day: Int) -> Moment { Moment.epoch() + 24h * day }

// A blank c is left out, to stand for a missing field.
pub fn record_of(row: Row) -> Record {
  var record = Record()
  record["a"] = row.a.written
  record["b"] = row.b.written
  if row.c != :blank { record["c"] = row.c.written }
  record
}

pub fn next_field(field: Field) -> Str {
  match field {
    :a => "b"
    :b => "c"
    :c => "a"
  }
}

pub fn cell(record: Record, field: Str) -> Text {
  if record.has(field) { record[field] } else { "" }
}

pub fn history_of(cases: [Case]) -> List<Entry> {
  var history = List<Entry>()
  for number, case in cases {
    record = record_of(case.row)
    at = moment_of(case.day)
    history.push(Entry {
      id: "r{number}",
      record,
      status: match case.fate {
        :unreviewed => :unreviewed
        :approved => :approved(at)
        :written(field, value) => :corrected(at, acted(:replace(field.name, value.written), record))
        :swapped(field) => :corrected(at, acted(:swap(field.name, next_field(field)), record))
        :filled(field) => :corrected(at, acted(:fill(field.name, next_field(field)), record))
        :redone(row) => :corrected(at, record_of(row))
      },
    })
  }

  history
}

pub const field_names: List<Text> = ["a", "b", "c"]

// Returns every test that the value passes, apart from those that name another field.
fn tests_passed_by(value: Str) -> List<Test> {
  var tests: List<Test> = [:equals(value)]
  if value == "" { return tests }

  digits = value.char_list().count(c => c is '0'..='9')
  tests += [Test.filled, if digits > 0 { :has_digit } else { :has_no_digit }]
  if digits == value.char_count() { tests.push(:all_digits) }
  for word in words_of(value) { tests.push(:has_word(word)) }
  for length in 1..=4 { tests.push(:starts_with(value.first_chars(length))) }
  for c in value.chars {
    if not is_in_word(c) { tests.push(:contains("{c}")) }
  }

  tests
}

// Returns every condition that says something about the values that `values_in` gives a field.
pub fn conditions_on(values_in: fn(Str) -> List<Text>) -> List<Condition> {
  var conditions = List<Condition>()
  for field in Field.all {
    conditions.push(Condition { field: field.name, test: :same_as(next_field(field)) })
    conditions.push(Condition { field: next_field(field), test: :same_as(field.name) })
    for test in Set.of(values_in(field.name).flat_map(value => tests_passed_by(value))) {
      conditions.push(Condition { field: field.name, test })
    }
  }

  conditions
}

pub fn all_conditions() -> List<Condition> {
  conditions_on(_ => Value.all.map(value => Text(value.written)))
}

pub fn all_actions() -> List<Action> {
  var actions = List<Action>()
  for field in Field.all {
    actions.push(:clear(field.name))
    actions.push(:swap(field.name, next_field(field)))
    actions.push(:fill(field.name, next_field(field)))
    actions.push(:fill(next_field(field), field.name))
    for value in ["1", "x", "x-1"] { actions.push(:replace(field.name, value)) }
  }

  actions
}

pub fn passes(condition: Condition, record: Record) -> Bool {
  value = cell(record, condition.field)
  if condition.test is :same_as(other) { return value != "" and value == cell(record, other) }
  tests_passed_by(value).has(condition.test)
}

// These are the steps that name no character or word.
pub const plain_steps: List<Step> = [
  :tidy_spaces,
  :keep_digits,
  :upper_case,
  :lower_case,
  :capitalize,
]

// Returns the step's number in the README, and what it takes out.
pub fn order_of(step: Step) -> (Int, Text) {
  match step {
    :tidy_spaces => (1, "")
    :remove(c) => (2, "{c}")
    :keep_digits => (3, "")
    :upper_case => (4, "")
    :lower_case => (5, "")
    :capitalize => (6, "")
    :replace_word(word, _) => (7, word)
  }
}

pub fn is_in_order(first: Step, then: Step) -> Bool { order_of(first) < order_of(then) }

pub fn is_in_word(c: Char) -> Bool { Int(c) > 127 or c is '0'..='9' | 'A'..='Z' | 'a'..='z' }

// Returns the value's words, and what's between them.
pub fn runs_of(value: Str) -> List<Text> {
  value.char_list().chunks_by(c => is_in_word(c)).map(run => Text.from_chars(run))
}

pub fn words_of(value: Str) -> List<Text> {
  runs_of(value).filter(run => run.chars.all(c => is_in_word(c)))
}

pub fn stepped(step: Step, value: Str) -> Text {
  chars = value.char_list()
  match step {
    :tidy_spaces => {
      var text = Text(value.trim_chars(" "))
      while text.contains("  ") { text = text.replace("  ", " ") }
      text
    }
    :remove(removed) => Text.from_chars(chars.filter(c => c != removed))
    :keep_digits => Text.from_chars(chars.filter(c => "0123456789".contains("{c}")))
    :upper_case => Text.from_chars(chars.map(c => unicode.upper_char(c)))
    :lower_case => Text.from_chars(chars.map(c => unicode.lower_char(c)))
    :capitalize => runs_of(value)
      .map(run => {
        first = run.first_chars(1)
        stepped(:upper_case, first) + stepped(:lower_case, run[first.size..])
      })
      .join("")
    :replace_word(word, by) =>
      runs_of(value).map(run => Text(if run == word { by } else { run })).join("")
  }
}

pub fn reworked(how: Rework, value: Str) -> Text {
  halfway = stepped(how.first, value)
  if how.then is some(step) { stepped(step, halfway) } else { halfway }
}

pub fn acted(action: Action, record: Record) -> Record {
  var changed = copy record
  match action {
    :replace(field, value) => changed[field] = value
    :clear(field) => changed[field] = ""
    :swap(first, second) => {
      changed[first] = cell(record, second)
      changed[second] = cell(record, first)
    }
    :rework(field, how) => if reworked(how, cell(record, field)) != "" {
      changed[field] = reworked(how, cell(record, field))
    }
    :fill(field, source) => if cell(record, field) == "" { changed[field] = cell(record, source) }
  }

  changed
}

pub fn fields_of(action: Action) -> List<Text> {
  match action {
    :replace(field, _) | :clear(field) | :rework(field, _) | :fill(field, _) => [field]
    :swap(first, second) => [first, second]
  }
}

// Only these may have no condition, and only these need variety.
pub fn is_rework_or_fill(action: Action) -> Bool { action is :rework(_, _) | :fill(_, _) }

// Whether a rule with this action and these successes has the variety that it needs, and if
// it's joined, enough that neither half would get.
pub fn has_grounds(action: Action, successes: [Entry], support: Int) -> Bool {
  if not is_rework_or_fill(action) { return true }
  field = fields_of(action)[0]
  values = Set.of(successes.map(entry => cell(acted(action, entry.record), field)))
  if values.size < support or values.size < 2 { return false }

  :rework(_, how) = action else return true
  then = how.then else return true
  support <= successes.count(entry => {
    value = cell(entry.record, field)
    [how.first, then].all(half => stepped(half, value) != reworked(how, value))
  })
}

// Whether the rule's only condition is an exact value of a field that it changes.
pub fn asks_only_for_own_value(rule: Rule) -> Bool {
  [only] = rule.when else return false
  rule.unless is none and only.test is :equals(_) and fields_of(rule.action).has(only.field)
}

pub fn unlike(x: Record, y: Record) -> List<Text> {
  field_names.filter(field => cell(x, field) != cell(y, field))
}

// Returns the fields that the rule would change next, given what earlier rules made of the record.
pub fn changes(rule: Rule, arrived: Record, current: Record) -> List<Text> {
  if not rule.when.all(condition => passes(condition, arrived)) { return [] }
  if rule.unless is some(exception) and passes(exception, arrived) { return [] }
  fields = unlike(arrived, acted(rule.action, arrived))
  if fields.any(field => unlike(arrived, current).has(field)) { [] } else { fields }
}

pub fn run(rules: [Rule], arrived: Record) -> Record {
  var current = copy arrived
  for rule in rules { current = run_next(rule, arrived, current) }

  current
}

// The rule takes its values from the record as it arrived.
fn run_next(rule: Rule, arrived: Record, take current: Record) -> Record {
  for field in changes(rule, arrived, current) {
    current[field] = cell(acted(rule.action, arrived), field)
  }

  current
}

pub fn approved_as(entry: Entry) -> Record? {
  match entry.status {
    :unreviewed => none
    :approved(_) => entry.record
    :corrected(_, after) => after
  }
}

// Returns what one rule of a list does.
pub fn tally_in(rules: [Rule], at: Size, history: [Entry]) -> Tally {
  var tally = tally_after(rules[..at], rules[at], history)
  for entry in history {
    is_changed = tally.successes.has(entry.id) or tally.mistakes.has(entry.id)
    if is_changed and loses_value(rules[at], rules, entry) { tally.losses.push(entry.id) }
  }

  tally
}

// The rule is one of the list's, and changes this record.
fn loses_value(rule: Rule, rules: [Rule], entry: Entry) -> Bool {
  wanted = approved_as(entry) else return false
  left = run(rules, entry.record)
  fields_of(rule.action).any(field => {
    value = cell(entry.record, field)
    value != ""
      and unlike(entry.record, wanted).any(other => other != field and cell(wanted, other) == value)
      and field_names.all(holder => cell(left, holder) != value)
  })
}

// Returns what the rule does when it comes after the earlier ones. It leaves out the losses, which
// depend on the later ones too.
pub fn tally_after(earlier: [Rule], rule: Rule, history: [Entry]) -> Tally {
  var tally = Tally {}
  for entry in history {
    wanted = approved_as(entry) else continue
    current = run(earlier, entry.record)
    fields = changes(rule, entry.record, current)
    if fields.is_empty() { continue }

    still_wrong = unlike(run_next(rule, entry.record, current), wanted)
    tally.edits_saved += unlike(current, wanted).size - still_wrong.size
    if fields.any(field => still_wrong.has(field)) {
      tally.mistakes.push(entry.id)
      if unlike(entry.record, wanted).is_empty() { tally.overreaches.push(entry.id) }
    } else {
      tally.successes.push(entry.id)
    }
  }

  tally
}

// Returns the rules that each lack one of this one's conditions, or its exception.
pub fn shorter_rules(rule: Rule) -> List<Rule> {
  var all = rule.when.map(lacked => Rule { ..rule, when: rule.when.filter(kept => kept != lacked) })
  if rule.unless is not none { all.push(Rule { ..rule, unless: none }) }
  all
}

// The test for luck. `alone` returns a rule's successes and mistakes, as the only rule.
pub fn is_more_than_luck(
  rule: Rule,
  reviews: Int,
  accuracy: Share,
  alone: fn(Rule) -> (Int, Int),
) -> Bool {
  if asks_only_for_own_value(rule) { return true }
  var logarithm = 0
  while 2.pow(logarithm + 1) <= reviews { logarithm += 1 }

  (right, wrong) = alone(rule)
  shorter_rules(rule).all(shorter => {
    (all_right, all_wrong) = alone(shorter)
    changed = all_right + all_wrong
    if all_right * 10_000 >= accuracy.units * changed and all_right > all_wrong { return true }
    right * changed > all_right * (right + wrong)
      and chi_square_reaches([[right, wrong], [all_right - right, all_wrong - wrong]], logarithm)
  })
}

// Adds up each cell's squared distance from what's expected, over what's expected, as a fraction.
fn chi_square_reaches(cells: [[Int; 2]; 2], needed: Int) -> Bool {
  rows = [cells[0].sum(), cells[1].sum()]
  columns = [cells[0][0] + cells[1][0], cells[0][1] + cells[1][1]]
  total = rows.sum()
  denominator = total * rows[0] * rows[1] * columns[0] * columns[1]
  var numerator = 0
  for row in 0..2 {
    for column in 0..2 {
      distance = total * cells[row][column] - rows[row] * columns[column]
      numerator += distance * distance * (denominator / (total * rows[row] * columns[column]))
    }
  }

  numerator >= needed * denominator
}
