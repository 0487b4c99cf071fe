// Finds the best rule for one edit, to go at the end of the list. An edit can have thousands of
// rules, so this remembers what it has searched, and searches again only where a better rule could
// be. That rests on one fact: as the list grows, a rule can only lose rows, so it gets better only
// if other rules take some of its mistakes. Becoming a fallback only makes it worse.

import ./evidence { Draft, Evidence }
import ./features { Feature }
import ./grid { Edit, Row, blank }
import ./openings { Opening }
import ./ranking { Scored }
import ./search { Search, Workspace }
import ./settings { Settings }

pub type Leads {
  pub readonly change: Edit,
  fixes: List<Row>,  // The rows in which reviewers made the edit, and no rule has yet.
  fixes_when_listed: Size? = none,
  lookups: List<Lead> = [],
  others: List<Lead> = [],
}

// Some of the rules that start with a feature. None of them has more than `successes`.
type Lead { feature: Feature, kind: LeadKind, successes: Size, memo: Memo? = none }

type LeadKind =
  | lookup  // The rule that has just this feature, for as long as it isn't a fallback.
  | single  // That rule, even if it is.
  | longer  // All of the others.

// What a lead's last search showed. Each of its rules is below `bar` or no better than `best`,
// until that search's slack is used up.
type Memo {
  best: Scored?,
  bar: F64,

  // These two are times, as `Lead.now` tells them.
  searched_at: Size,
  holds_until: Int,

  // After that, a longer lead's memo still holds if its feature has this many mistakes.
  fewest_mistakes: Int = 0,
}

// `made_in` has the rows in which reviewers made the edit.
pub fn Leads.new(change: Edit, take made_in: List<Row>) -> Leads {
  Leads { change, fixes: made_in }
}

pub fn Leads.best_rule(
  edit self,
  evidence: Evidence,
  settings: Settings,
  edit work: Workspace,
) -> Scored? {
  @winner_of(Search { evidence, settings, change: @change }, edit work)
}

// Returns the best of the rules that the opening admits. What's remembered doesn't hold for those.
pub fn Leads.best_rule_for(
  self,
  opening: Opening,
  evidence: Evidence,
  settings: Settings,
  edit work: Workspace,
) -> Scored? {
  var afresh = Leads(@change, @fixes)
  afresh.winner_of(Search { evidence, settings, change: @change, opening }, edit work)
}

fn Leads.winner_of(edit self, take search: Search, edit work: Workspace) -> Scored? {
  (evidence, settings) = (search.evidence, search.settings)
  @fixes.retain(row => evidence.outcome(search.change, row) == :success)
  always = Draft { when: [], change: search.change }
  if not evidence.has_grounds(always, @fixes, settings.min_support) {
    @forget_leads()
    return none
  }

  // Once half of the fixes are gone, most leads would promise far more than they have.
  is_listed = @fixes_when_listed is some(count) and @fixes.size * 2 > count
  if not is_listed { @list_leads(evidence, settings, edit work) }

  // Replacing one known value with another can't reach a value that no reviewer has seen, so it
  // goes ahead of any broader rule for the same edit.
  follow_all(edit @lookups, edit search, edit work)
  if search.best is none {
    if @change.is_rework_or_fill() { search.try_always(edit work) }
    follow_all(edit @others, edit search, edit work)
  }

  // Most edits have no rule, and their leads would only take up room.
  if search.best is none { @forget_leads() }
  search.best
}

fn Leads.forget_leads(edit self) {
  @fixes_when_listed = none
  @lookups = []
  @others = []
}

// Single conditions come first, since they're quick to try and set a bar for the longer rules.
fn Leads.list_leads(edit self, evidence: Evidence, settings: Settings, edit work: Workspace) {
  @forget_leads()
  @fixes_when_listed = @fixes.size

  // A pair may be needed in just a few of its fixes, and then most features lead nowhere.
  fixes = evidence.set_of(@fixes)
  needed = evidence.set_of(evidence.needed_among(@change, fixes))
  var common = work.counter.worth_trying(evidence, needed, settings.min_support, @change)
  if needed.size() < fixes.size() {
    common = common.map(((feature, _)) => {
      (feature, fixes.count_shared(evidence.features.all[feature].rows))
    })

    common.sort_by_int(((_, successes)) => -successes)
  }

  for (feature, successes) in common {
    lead = Lead { feature, kind: :single, successes }
    if is_lookup(evidence, @change, feature) { @lookups.push(Lead { ..lead, kind: :lookup }) }
    @others.push(lead)
  }

  for (feature, successes) in common { @others.push(Lead { feature, kind: :longer, successes }) }
}

fn is_lookup(evidence: Evidence, change: Edit, feature: Feature) -> Bool {
  change is :write(_, value)
    and value != blank
    and evidence.asks_only_for_own_value(Draft { when: [feature], change })
}

fn follow_all(edit leads: [Lead], edit search: Search, edit work: Workspace) {
  // A rule whose rows haven't changed is as good as it was, so it sets a bar with no search.
  for lead in leads {
    if lead.memo is some(memo) and memo.searched_at == lead.now(search.evidence) {
      search.keep_if_better(memo.best)
    }
  }

  for edit lead in leads {
    if not lead.could_win(search) or lead.is_known_to_lose(search) { continue }
    memo = match lead.kind {
      :lookup | :single => lead.search_single(search, edit work)
      :longer => lead.search_longer(search, edit work)
    }

    search.keep_if_better(memo.best)
    lead.memo = memo
  }
}

// A lead tells the time by how often the list has taken a row that has its feature.
fn Lead.now(self, evidence: Evidence) -> Size { evidence.times_taken[@feature] }

fn Lead.could_win(self, search: Search) -> Bool {
  if not search.could_win(@successes, if @kind == :longer { 2 } else { 1 }) { return false }
  opening = search.opening else return true
  broadest = Draft { when: [@feature], change: search.change }
  opening.is_reached_by(broadest, search.evidence, search.settings)
}

fn Lead.is_known_to_lose(self, search: Search) -> Bool {
  @memo is some(memo) and memo.loses_in(search) and @now(search.evidence) <= memo.holds_until
}

// Whether none of its lead's rules could improve the search, for as long as it holds.
fn Memo.loses_in(self, search: Search) -> Bool {
  @bar <= search.bar and not search.is_improved_by(@best)
}

// Returns a search for the lead's own best rule. A lead that's searched twice is likely to come up
// again, so it's searched with room to spare. These amounts only affect speed.
fn Lead.own_search(self, whole: Search) -> Search {
  from whole

  if @memo is none { return Search { ..whole, best: none } }
  Search { ..whole, best: none, bar: whole.bar * 0.7, slack: @successes }
}

fn Lead.search_single(self, whole: Search, edit work: Workspace) -> Memo {
  var search = @own_search(whole)
  (bar, now) = (search.bar, @now(whole.evidence))
  search.try_single(@feature, @successes, edit work)
  if @kind == :lookup and search.best?.is_fallback == true { search.best = none }
  Memo { best: search.best, bar, searched_at: now, holds_until: now + search.slack }
}

fn Lead.search_longer(edit self, whole: Search, edit work: Workspace) -> Memo {
  var search = @own_search(whole)
  (bar, now) = (search.bar, @now(whole.evidence))
  branch = search.first_branch([@feature])
  mistakes = branch.mistakes.size()
  @successes = branch.successes.size()

  // If other rules have taken few of the mistakes, the last memo holds for a while longer.
  if @memo is some(last) and last.loses_in(whole) and mistakes >= last.fewest_mistakes {
    return Memo { ..last, holds_until: now + mistakes - last.fewest_mistakes }
  }

  search.narrow(branch, edit work)
  (holds_until, fewest_mistakes) = (now + search.slack, mistakes - search.slack)
  Memo { best: search.best, bar, searched_at: now, holds_until, fewest_mistakes }
}
