// Finds the best rule for one edit, to go at the end of the list. An edit can have thousands of
// rules, so this remembers what it has searched, and searches again only where a better rule could
// be. That rests on one fact: as the list grows, a rule can only lose rows, so it gets better only
// if other rules take some of its mistakes. Becoming a fallback only makes it worse.

import ./evidence { Draft, Evidence }
import ./features { Feature }
import ./grid { Edit, Row, blank }
import ./openings { Opening }
import ./ranking { Found }
import ./search { Search, Workspace }
import ./settings { Settings }

pub type Leads {
  pub readonly change: Edit,
  fixes: List<Row>,  // The rows in which reviewers made the edit, and no rule has yet.
  fixes_when_listed: Size? = none,
  lookups: List<Lead> = [],
  others: List<Lead> = [],
}

// Some of the rules that start with a feature. None of them has more than `successes`.
type Lead { feature: Feature, kind: LeadKind, successes: Size, finding: Finding? = none }

type LeadKind =
  | lookup  // The rule that has just this feature, for as long as it isn't a fallback.
  | single  // That rule, even if it is.
  | longer  // All of the others.

// Each of a lead's rules is below `bar` or no better than `best`, until its slack is used up.
type Finding {
  best: Found?,
  bar: F64,

  // These two are counts of the changes that the list makes to rows with the lead's feature.
  searched_at: Size,
  holds_until: Int,

  // After that, it still holds if this many of those rows would be mistakes.
  fewest_mistakes: Int,
}

// `made_in` has the rows in which reviewers made the edit.
pub fn Leads.new(change: Edit, take made_in: List<Row>) -> Leads {
  Leads { change, fixes: made_in }
}

pub fn Leads.best_rule(
  edit self,
  evidence: Evidence,
  settings: Settings,
  edit work: Workspace,
) -> Found? {
  @winner_of(Contest { evidence, settings, change: @change, opening: none }, edit work)
}

// Returns the best of the rules that the opening admits. What's remembered doesn't hold for those.
pub fn Leads.best_rule_for(
  self,
  opening: Opening,
  evidence: Evidence,
  settings: Settings,
  edit work: Workspace,
) -> Found? {
  var afresh = Leads(@change, @fixes)
  afresh.winner_of(Contest { evidence, settings, change: @change, opening }, edit work)
}

fn Leads.winner_of(edit self, take contest: Contest, edit work: Workspace) -> Found? {
  (evidence, settings) = (contest.evidence, contest.settings)
  @fixes.retain(row => evidence.outcome(contest.change, row) == :success)
  always = Draft { when: [], change: contest.change }
  if not evidence.has_grounds(always, @fixes, settings.min_support) {
    @forget_leads()
    return none
  }

  // Once half of the fixes are gone, most leads would promise far more than they have.
  is_listed = @fixes_when_listed is some(count) and @fixes.size * 2 > count
  if not is_listed { @list_leads(evidence, settings, edit work) }

  // Replacing one known value with another can't reach a value that no reviewer has seen, so it
  // goes ahead of any broader rule for the same edit.
  contest.follow_all(edit @lookups, edit work)
  if contest.best is none {
    if @change.is_general() { contest.try_always(edit work) }
    contest.follow_all(edit @others, edit work)
  }

  // Most edits have no rule, and their leads would only take up room.
  if contest.best is none { @forget_leads() }
  contest.best
}

fn Leads.forget_leads(edit self) {
  @fixes_when_listed = none
  @lookups = []
  @others = []
}

// Single conditions come first, since they're quick to try and set a bar for the longer rules.
fn Leads.list_leads(edit self, evidence: Evidence, settings: Settings, edit work: Workspace) {
  @forget_leads()
  @fixes_when_listed = @fixes.size

  // A pair may be needed in just a few of its fixes, and then most features lead nowhere.
  fixes = evidence.set_of(@fixes)
  needed = evidence.set_of(evidence.needed_among(@change, fixes))
  var common = work.counter.worth_trying(evidence, needed, settings.min_support, @change)
  if needed.size() < fixes.size() {
    common = common.map(((feature, _)) => {
      (feature, fixes.count_shared(evidence.features.all[feature].rows))
    })

    common.sort_by_int(((_, successes)) => -successes)
  }

  for (feature, successes) in common {
    lead = Lead { feature, kind: :single, successes }
    if is_lookup(evidence, @change, feature) { @lookups.push(Lead { ..lead, kind: :lookup }) }
    @others.push(lead)
  }

  for (feature, successes) in common { @others.push(Lead { feature, kind: :longer, successes }) }
}

fn is_lookup(evidence: Evidence, change: Edit, feature: Feature) -> Bool {
  change is :write(_, value)
    and value != blank
    and evidence.asks_only_for_own_value(Draft { when: [feature], change })
}

// One search for an edit's best rule. The bar is the height of the best so far.
type Contest {
  evidence: read Evidence,
  settings: Settings,
  change: Edit,
  opening: read Opening?,
  best: Found? = none,
  bar: F64 = 0.0,
}

fn Contest.new_search(self) -> Search {
  Search { evidence: @evidence, settings: @settings, change: @change, opening: @opening, bar: @bar }
}

fn Contest.try_always(edit self, edit work: Workspace) {
  var search = @new_search()
  search.try_always(edit work)
  best = search.best
  @enter(best)
}

fn Contest.follow_all(edit self, edit leads: [Lead], edit work: Workspace) {
  // A rule whose rows haven't changed is as good as it was, so it sets a bar with no search.
  for lead in leads {
    if lead.finding is some(finding) and finding.searched_at == @evidence.changes[lead.feature] {
      @enter(finding.best)
    }
  }

  for edit lead in leads { @follow(edit lead, edit work) }
}

fn Contest.follow(edit self, edit lead: Lead, edit work: Workspace) {
  var search = @new_search()
  if not search.could_win(lead.successes, if lead.kind == :longer { 2 } else { 1 }) { return }
  if @opening is some(opening) {
    broadest = Draft { when: [lead.feature], change: @change }
    if not opening.is_reached_by(broadest, @evidence, @settings) { return }
  }

  now = @evidence.changes[lead.feature]
  is_beaten = lead.finding is some(finding) and finding.bar <= @bar and not @is_led_by(finding.best)
  if is_beaten and lead.finding is some(finding) and now <= finding.holds_until { return }

  // A lead that's searched twice is likely to come up again, so it's searched with room to spare.
  // These amounts only affect speed.
  if lead.finding is not none {
    search.bar *= 0.7
    search.slack = lead.successes
  }

  bar = search.bar
  var fewest_mistakes = 0
  if lead.kind != :longer {
    search.try_single(lead.feature, lead.successes, edit work)
    if lead.kind == :lookup and search.best?.is_fallback == true { search.best = none }
  } else {
    branch = search.first_branch([lead.feature])
    mistakes = branch.mistakes.size()
    lead.successes = branch.successes.size()
    if is_beaten and edit lead.finding is some(finding) and mistakes >= finding.fewest_mistakes {
      finding.holds_until = now + mistakes - finding.fewest_mistakes
      return
    }

    search.narrow(branch, edit work)
    fewest_mistakes = mistakes - search.slack
  }

  (best, holds_until) = (search.best, now + search.slack)
  @enter(best)
  lead.finding = Finding { best, bar, searched_at: now, holds_until, fewest_mistakes }
}

fn Contest.is_led_by(self, rule: Found?) -> Bool {
  rule is some(found) and found.beats(@best, @evidence)
}

fn Contest.enter(edit self, rule: Found?) {
  if rule is some(found) and found.beats(@best, @evidence) {
    @best = found
    @bar = found.height()
  }
}
