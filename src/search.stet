// Finds the best rule for one edit, to go at the end of the list. It considers every rule that the
// index allows, and skips only those that can't beat the best so far.

import ./evidence { Draft, Evidence }
import ./features { Feature, rank }
import ./grid { Edit, Row, blank }
import ./settings { Settings }

pub data Found { draft: Draft, successes: Size, mistakes: Size }

// A swap counts twice, so that it's preferred to writing each of its fields.
fn Found.worth(self) -> Int {
  (@successes - @mistakes) * if @draft.change is :swap(_, _) { 2 } else { 1 }
}

// Is positive if this rule is worth more for each of its conditions than the other. By worth alone,
// a long rule would win by joining unrelated cases through a coincidence.
pub fn Found.lead_over(self, other: Found) -> Int {
  @worth() * other.draft.length() - other.worth() * @draft.length()
}

// Between rules of equal worth, the one with the lesser of these is preferred. They are its length,
// its mistakes, whether it has an exception, its conditions on other fields, and its tests' ranks.
pub type Flaws = (Int, Int, Bool, Int, Int)

pub fn Found.flaws(self, evidence: Evidence) -> Flaws {
  features = @draft.features()
  all = evidence.features.all
  columns = @draft.change.columns()
  on_other_fields = features.count(feature => not columns.has(all[feature].column))
  ranks = features.sum(feature => rank(all[feature].condition.test))
  (features.size, @mistakes, @draft.unless is not none, on_other_fields, ranks)
}

// Counts how many of some rows have each feature. Its counts are all 0 between calls.
pub type Counter { counts: List<u32> }

pub fn Counter.new(evidence: Evidence) -> Counter {
  Counter { counts: List.filled(evidence.features.all.size, u32(0)) }
}

// Returns the features that at least `minimum` of the rows have, with their counts, commonest
// first.
fn Counter.common(
  edit self,
  evidence: Evidence,
  rows: [Row],
  minimum: Int,
) -> List<(Feature, Size)> {
  var seen = List<Feature>(), common = List<(Feature, Size)>()
  for row in rows {
    for feature in evidence.features.of_row[row] {
      if @counts[feature] == 0 { seen.push(feature) }
      @counts[feature] += 1
    }
  }

  for feature in seen {
    if @counts[feature] >= minimum { common.push((feature, @counts[feature])) }
    @counts[feature] = 0
  }

  common.sort_by_int(((_, count)) => -count)
  common
}

type Search { evidence: read Evidence, settings: Settings, change: Edit, best: Found? = none }

// `made_in` has the rows in which reviewers made the edit.
pub fn best_rule(
  evidence: Evidence,
  settings: Settings,
  change: Edit,
  made_in: [Row],
  edit counter: Counter,
) -> Found? {
  var search = Search { evidence, settings, change }
  fixes = made_in.filter(row => evidence.outcome(change, row) == :success)
  common = counter.common(evidence, fixes, settings.min_support)

  // Replacing one known value with another can't reach a value that no reviewer has seen, so it
  // goes ahead of any broader rule for the same edit.
  for (feature, successes) in common {
    if search.is_lookup(feature) { search.try_alone(feature, successes) }
  }

  if search.best is not none { return search.best }
  for (feature, successes) in common { search.try_alone(feature, successes) }
  for (feature, successes) in common {
    if search.could_win(successes, 2) { search.narrow(search.first_branch(feature), edit counter) }
  }

  search.best
}

fn Search.is_lookup(self, feature: Feature) -> Bool {
  indexed = @evidence.features.all[feature]
  @change is :write(column, value)
    and value != blank
    and indexed.column == column
    and indexed.condition.test is :equals(_)
}

fn Search.try_alone(edit self, feature: Feature, successes: Size) {
  if not @could_win(successes, 1) { return }
  rows = @evidence.features.all[feature].rows
  limit = @settings.max_mistakes(successes)
  mistakes =
    count_up_to(limit, rows, row => @evidence.outcome(@change, row) == :mistake) else return

  @offer(Found { draft: Draft { when: [feature], change: @change }, successes, mistakes })
}

// Some conditions, with the rows that a rule of just those would get right and wrong.
data Branch { when: List<Feature>, successes: List<Row> = [], mistakes: List<Row> = [] }

fn Search.first_branch(self, feature: Feature) -> Branch {
  var branch = Branch { when: [feature] }
  for row in @evidence.features.all[feature].rows {
    match @evidence.outcome(@change, row) {
      :success => branch.successes.push(row)
      :mistake => branch.mistakes.push(row)
      :skipped => {}
    }
  }

  branch
}

// Tries the longer rules that start with the branch's conditions.
// allow(may-not-terminate): each level adds a later feature, and has fewer mistakes.
fn Search.narrow(edit self, branch: Branch, edit counter: Counter) {
  length = branch.when.size + 1
  if branch.mistakes.is_empty() or not @could_win(branch.successes.size, length) { return }

  @try_exceptions(branch, edit counter)

  // Features are only added in ascending order, so each set of them is tried once, from its rarest.
  last = branch.when[branch.when.size - 1]
  features = @evidence.features
  for (feature, successes) in counter.common(@evidence, branch.successes, @settings.min_support) {
    if feature <= last or not @could_win(successes, length) { continue }
    limit = @settings.max_mistakes(successes)
    if count_up_to(limit, branch.mistakes, row => features.holds(feature, row)) is some(mistakes) {
      draft = Draft { when: branch.when + [feature], change: @change }
      @offer(Found { draft, successes, mistakes })
    }

    if not @could_win(successes, length + 1) { continue }
    next = Branch {
      when: copy branch.when + [feature],
      successes: branch.successes.filter(row => features.holds(feature, row)),
      mistakes: branch.mistakes.filter(row => features.holds(feature, row)),
    }

    if next.mistakes.size < branch.mistakes.size { @narrow(next, edit counter) }
  }
}

// An exception needs as much support as a rule does. Otherwise any approved record could be
// explained away, by something that happens to be in it.
fn Search.try_exceptions(edit self, branch: Branch, edit counter: Counter) {
  features = @evidence.features
  limit = @settings.max_mistakes(branch.successes.size)

  // An exception has to cover all but `limit` of the mistakes, so a sample rules out most features.
  sample = branch.mistakes.first_items(2 * limit + exception_sample_margin)
  for (feature, _) in counter.common(@evidence, sample, sample.size - limit) {
    // Many features cover nearly every row. Counting the successes first drops those cheaply.
    successes = branch.successes.count(row => not features.holds(feature, row))
    if successes < @settings.min_support { continue }
    mistakes =
      count_up_to(limit, branch.mistakes, row => not features.holds(feature, row)) else continue

    if branch.mistakes.size - mistakes < @settings.min_support { continue }
    draft = Draft { when: branch.when, change: @change, unless: feature }
    @offer(Found { draft, successes, mistakes })
  }
}

// Any positive number gives the same rules. This only affects speed.
const exception_sample_margin = 8

// Returns none as soon as the count passes the limit, which is how most rules are turned down.
fn count_up_to(limit: Int, rows: [Row], counts: fn(Row) -> Bool) -> Size? {
  var count = 0
  for row in rows {
    count += Int(counts(row))
    if count > limit { return none }
  }

  count
}

// Whether a rule of this length is allowed, and could match the best so far if it made no mistakes.
fn Search.could_win(self, successes: Size, length: Int) -> Bool {
  if length > @settings.max_conditions { return false }
  best = @best else return true
  successes * best.draft.length() >= (best.successes - best.mistakes) * length
}

fn Search.offer(edit self, take found: Found) {
  if not @settings.accepts(found.successes, found.mistakes) { return }
  if @best is some(best) and not @is_better(found, best) { return }
  @best = found
}

// Any two rules are told apart, so the answer doesn't depend on the order of the search.
fn Search.is_better(self, a: Found, b: Found) -> Bool {
  lead = a.lead_over(b)
  if lead != 0 { return lead > 0 }
  (a.flaws(@evidence), a.draft.features()) < (b.flaws(@evidence), b.draft.features())
}
