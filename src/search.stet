// Finds the best of some rules for one edit, such as those that start with one feature. It
// considers every rule that the index allows, and skips only those that can't reach the bar.

import ./counting { FeatureCounter }
import ./evidence { Draft, Evidence, Scope }
import ./features { Feature }
import ./grid { Edit, Row }
import ./luck { AloneCache, is_more_than_luck }
import ./openings { Opening }
import ./ranking { Scored }
import ./replay { Counts }
import ./row_sets { RowSet, count_up_to }
import ./settings { Settings }

// What's kept from one search to the next. It only affects speed.
pub data Workspace { counter: FeatureCounter, alone: AloneCache }

pub fn Workspace.new(evidence: Evidence) -> Workspace {
  Workspace { counter: FeatureCounter(evidence), alone: AloneCache() }
}

pub data Search {
  evidence: read Evidence,
  settings: read Settings,
  change: Edit,

  // If there is one, only the rules that it admits are wanted.
  opening: read Opening? = none,

  // Rules that would have fewer successes than this for each condition are skipped. It rises to
  // the height of the best so far.
  bar: F64 = 0.0,

  // How many of the first feature's mistakes other rules could take, without making any rule here
  // acceptable or better. The search lowers it as far as it has to.
  slack: Int = 0,

  best: Scored? = none,
}

// Whether the rule is better than the best so far.
pub fn Search.is_improved_by(self, rule: Scored?) -> Bool {
  rule is some(scored) and scored.beats(@best, @evidence)
}

// Takes a rule that another search has accepted, if it's better than the best so far.
pub fn Search.keep_if_better(edit self, rule: Scored?) {
  if rule is some(scored) and scored.beats(@best, @evidence) { @keep(scored) }
}

fn Search.keep(edit self, take scored: Scored) {
  @bar = scored.height()
  @best = scored
}

// Tries the rule that has just this condition. It has at most `most` successes.
pub fn Search.try_single(edit self, feature: Feature, most: Size, edit work: Workspace) {
  draft = Draft { when: [feature], change: @change }
  Scope { rows, rest } = @evidence.scope_of(draft)
  mistakes =
    count_up_to(@limit(most), rows, row => @evidence.outcome_for(rest, row) == :mistake) else return

  successes = rows.count(row => @evidence.outcome_for(rest, row) == :success)
  @offer(Scored { draft, successes, mistakes }, edit work)
}

// Some conditions, with the rows that a rule of just those would get right and wrong.
pub data Branch { when: List<Feature>, successes: RowSet, mistakes: RowSet }

// `when` has one condition, or none.
pub fn Search.first_branch(self, when: [Feature]) -> Branch {
  var successes = List<Row>(), mistakes = List<Row>()
  Scope { rows, rest } = @evidence.scope_of(Draft { when, change: @change })
  for row in rows {
    match @evidence.outcome_for(rest, row) {
      :success => successes.push(row)
      :mistake => mistakes.push(row)
      :skipped => {}
    }
  }

  Branch { when, successes: @evidence.set_of(successes), mistakes: @evidence.set_of(mistakes) }
}

// Tries the rule that has no condition, with and without an exception.
pub fn Search.try_always(edit self, edit work: Workspace) {
  branch = @first_branch([])
  draft = Draft { when: [], change: @change }
  @offer(
    Scored { draft, successes: branch.successes.size(), mistakes: branch.mistakes.size() },
    edit work,
  )
  if @could_win(branch.successes.size(), 1) { @try_exceptions(branch, edit work) }
}

// Tries the longer rules that start with the branch's conditions.
// allow(may-not-terminate): each level adds a later feature.
pub fn Search.narrow(edit self, branch: Branch, edit work: Workspace) {
  length = branch.when.size + 1
  if not @could_win(branch.successes.size(), length) { return }
  if not @has_grounds(Draft { when: branch.when, change: @change }, branch.successes.list) {
    return
  }

  for (feature, successes) in @later_features(branch, edit work) {
    rows = @evidence.features.all[feature].rows

    // A condition that every row meets adds nothing to another.
    if rows.size() == @evidence.grid.row_count { continue }
    if not @could_win(successes, length) { continue }
    if branch.mistakes.count_on(:inside, rows, @limit(successes)) is some(mistakes) {
      draft = Draft { when: branch.when + [feature], change: @change }
      @offer(Scored { draft, successes, mistakes }, edit work)
    }

    if not @could_win(successes, length + 1) { continue }
    next = Branch {
      when: copy branch.when + [feature],
      successes: @evidence.set_of(branch.successes.list.filter(row => rows.has(row))),
      mistakes: @evidence.set_of(branch.mistakes.list.filter(row => rows.has(row))),
    }

    if @is_worth_narrowing(next, branch, edit work) { @narrow(next, edit work) }
  }

  @try_exceptions(branch, edit work)
}

// Returns the features that could be added to the branch, with the successes that each would keep.
// They're only added in ascending order, so each set of them is tried once, from its rarest.
fn Search.later_features(self, branch: Branch, edit work: Workspace) -> List<(Feature, Size)> {
  (last, minimum) = (branch.when[branch.when.size - 1], @settings.min_support)
  opening = @opening else return work.counter.worth_trying(
    @evidence,
    branch.successes,
    minimum,
    @change,
    after: last,
  )

  draft = Draft { when: branch.when, change: @change }
  fixes = @evidence.set_of(opening.fixes.filter(row => @evidence.matches(draft, row)))
  work.counter.worth_trying(@evidence, fixes, minimum, @change, after: last).map(((feature, _)) => {
    (feature, branch.successes.count_shared(@evidence.features.all[feature].rows))
  })
}

// A condition that prevents no mistake can't make a rule better. But by leaving out other rows, it
// can make one narrow enough for the opening, or let it pass the test for luck.
fn Search.is_worth_narrowing(self, next: Branch, branch: Branch, edit work: Workspace) -> Bool {
  if next.mistakes.size() < branch.mistakes.size() { return true }
  if @opening is none and not @settings.tests_for_luck { return false }
  next.successes.size() < branch.successes.size()
    or @evidence.count_alone(Draft { when: next.when, change: @change })
      != work.alone.count(@evidence, Draft { when: branch.when, change: @change })
}

// An exception needs as much support as a rule does. Otherwise any approved record could be
// explained away, by something that happens to be in it.
fn Search.try_exceptions(edit self, branch: Branch, edit work: Workspace) {
  if branch.mistakes.size() < @settings.min_support { return }

  // With any more slack than this, nearly every feature would have to be tried.
  excess = branch.mistakes.size() - @settings.max_mistakes(branch.successes.size())
  @slack = (excess / 4).clamp(0, @slack)
  limit = @limit(branch.successes.size())

  // An exception has to cover all but `limit` of the mistakes, so a sample rules out most features.
  sample = @evidence.set_of(branch.mistakes.list.first_items(2 * limit + exception_sample_margin))
  unsampled = branch.mistakes.size() - sample.size()
  minimum = max(sample.size() - limit, @settings.min_support - unsampled)
  for (feature, covered) in work.counter.worth_trying(@evidence, sample, minimum, @change) {
    // A very common feature leaves few rows to get right, and so room for few mistakes.
    rows_left = @evidence.grid.row_count - @evidence.features.all[feature].rows.size()
    if sample.size() - covered > @limit(rows_left) { continue }

    Counts { successes, mistakes } = @counts_without(feature, branch) else continue
    if branch.mistakes.size() - mistakes < @settings.min_support { continue }
    draft = Draft { when: branch.when, change: @change, unless: feature }
    @offer(Scored { draft, successes, mistakes }, edit work)
  }
}

// Counts the branch's rows that lack the feature. It may return none if such a rule can't win.
fn Search.counts_without(self, feature: Feature, branch: Branch) -> Counts? {
  rows = @evidence.features.all[feature].rows

  // Many features cover nearly every row. Counting the successes first drops those cheaply.
  successes = branch.successes.size() - branch.successes.count_shared(rows)
  if not @could_win(successes, branch.when.size + 1) { return none }
  Counts { successes, mistakes: try branch.mistakes.count_on(:outside, rows, @limit(successes)) }
}

// Any positive number gives the same rules. This only affects speed.
const exception_sample_margin = 8

// A rule with more mistakes than this is unacceptable, and stays so until the slack is used up.
fn Search.limit(self, successes: Size) -> Int {
  most = if @opening is some(opening) { min(successes, opening.breadth) } else { successes }
  @settings.max_mistakes(most) + @slack
}

// Whether a rule of this length is allowed, and would reach the bar if it made no mistakes.
pub fn Search.could_win(self, successes: Size, length: Int) -> Bool {
  length <= @settings.max_conditions
    and successes >= @settings.min_support
    and F64(successes) / F64(length) >= @bar
}

fn Search.has_grounds(self, draft: Draft, rows: [Row]) -> Bool {
  @evidence.has_grounds(draft, rows, @settings.min_support)
}

fn Search.would_be_best(self, scored: Scored) -> Bool {
  scored.height() >= @bar and scored.beats(@best, @evidence)
}

fn Search.offer(edit self, take scored: Scored, edit work: Workspace) {
  if scored.mistakes > 0 {
    @slack = (scored.mistakes - @settings.max_mistakes(scored.successes) - 1).clamp(0, @slack)
  }

  if not @settings.accepts(scored.successes, scored.mistakes) { return }
  if @opening is some(opening) and not opening.admits(scored, @evidence, @settings) { return }

  // Most rules lose even if they aren't fallbacks, which takes longer to find out.
  if not @would_be_best(scored) { return }
  if not @has_grounds(scored.draft, @evidence.scope_of(scored.draft).rows) { return }
  scored.is_fallback = @evidence.is_fallback(scored.draft, @settings.min_support)
  if not @would_be_best(scored) { return }

  is_lucky = @settings.tests_for_luck
    and not is_more_than_luck(scored.draft, @evidence, @settings, edit work.alone)
  if not is_lucky { @keep(scored) }
}
