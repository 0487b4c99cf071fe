// Learns from the earlier reviews, and measures the result on them and on those held aside.

import ./choose { choose_rules }
import ./grounds { all_have_grounds, are_grounded }
import ./history { Entry, Review, is_reviewed, reviews_before, reviews_from }
import ./replay { Counts, Tally, Totals, are_exact_totals, is_exact, measure, owns_up }
import ./rules { Rule }
import ./settings { Settings }
import ./sifting { sift }

pub data Proposal {
  rule: Rule,
  earlier: Tally,
  held_aside: Tally,

  // Only a fallback has these. They're what it does to the earlier reviews as the only rule.
  fallback: Counts? = none,
}

// The proposals are in the order in which they're meant to run.
pub data Report {
  proposals: List<Proposal>,
  earlier: Totals,
  held_aside: Totals,
  unreviewed: Int,
  left_out: Int = 0,  // How many proposals matched a rule that was turned down.
  also_out: Int = 0,  // How many others are left out, as they weren't good enough without those.
}

pub fn learn(history: [Entry], cutoff: Moment, settings: Settings) -> Report {
  claim all_meet(result.proposals, settings)
  claim are_grounded(result.rules(), reviews_before(history, cutoff), settings.min_support)
  claim has_exact_counts(result, reviews_before(history, cutoff), reviews_from(history, cutoff))
  claim marks_fallbacks(result.proposals, reviews_before(history, cutoff), settings)
  claim result.unreviewed == history.count(entry => not is_reviewed(entry))
  claim result.rules() == sift(
    propose(reviews_before(history, cutoff), settings),
    reviews_before(history, cutoff),
    settings,
  )
  claim result.left_out
    == propose(reviews_before(history, cutoff), settings).count(rule => settings.is_against(rule))
  claim result.proposals.size + result.left_out + result.also_out
    == propose(reviews_before(history, cutoff), settings).size

  earlier_reviews = reviews_before(history, cutoff)
  proposed = propose(earlier_reviews, settings)
  rules = sift(proposed, earlier_reviews, settings)
  earlier = measure(rules, earlier_reviews)
  held_aside = measure(rules, reviews_from(history, cutoff))
  alone = replay.count_each_alone(rules, earlier_reviews)

  // The search keeps counts of its own, but only the replay's are trusted.
  is_borne_out = earlier.tallies.all(tally => is_good_enough(tally, settings))
    and all_have_grounds(rules, earlier_reviews, settings.min_support)
  if not is_borne_out {
    panic("the search chose a rule that the replay doesn't bear out")
  }

  left_out = proposed.count(rule => settings.turns_down(rule))
  Report {
    proposals: List.filled_by(rules.size, at => Proposal {
      rule: rules[at],
      earlier: earlier.tallies[at],
      held_aside: held_aside.tallies[at],
      fallback: fallback_counts(alone[at], earlier.tallies[at], settings),
    }),
    earlier: earlier.totals,
    held_aside: held_aside.totals,
    unreviewed: history.count(entry => entry.status is :unreviewed),
    left_out,
    also_out: proposed.size - left_out - rules.size,
  }
}

// The search never sees what was turned down, so it can't offer the same idea in other words.
pub fn propose(reviews: [Review], settings: Settings) -> List<Rule> {
  choose_rules(reviews, Settings { ..settings, turned_down: [] })
}

fn is_good_enough(tally: Tally, settings: Settings) -> Bool {
  settings.accepts(tally.successes.size, tally.mistakes.size) and tally.edits_saved > 0
}

fn fallback_counts(alone: Counts, in_place: Tally, settings: Settings) -> Counts? {
  if alone.mistakes - in_place.mistakes.size >= settings.min_support { alone } else { none }
}

pub fn Report.rules(self) -> List<Rule> { @proposals.map(proposal => proposal.rule) }

pub spec fn all_meet(proposals: [Proposal], settings: Settings) -> Bool {
  every proposal in proposals {
    tally = proposal.earlier
    settings.is_met_by(tally.successes.size, tally.mistakes.size) and tally.edits_saved > 0
  }
}

// Each rule that makes at least the minimum support more mistakes alone is marked, and no other.
pub spec fn marks_fallbacks(proposals: [Proposal], earlier: [Review], settings: Settings) -> Bool {
  every proposal in proposals {
    spared = replay.mistakes_alone(proposal.rule, earlier) - proposal.earlier.mistakes.size
    if proposal.fallback is some(counts) {
      spared >= settings.min_support and replay.are_counts_alone(counts, proposal.rule, earlier)
    } else {
      spared < settings.min_support
    }
  }
}

pub spec fn has_exact_counts(report: Report, earlier: [Review], held_aside: [Review]) -> Bool {
  rules = report.proposals.map(proposal => proposal.rule)
  are_exact_totals(report.earlier, rules, earlier)
    and are_exact_totals(report.held_aside, rules, held_aside)
    and owns_up(report.earlier, report.proposals.map(proposal => proposal.earlier), rules, earlier)
    and owns_up(
      report.held_aside,
      report.proposals.map(proposal => proposal.held_aside),
      rules,
      held_aside,
    )
    and every at, proposal in report.proposals {
      is_exact(proposal.earlier, rules, at, earlier)
        and is_exact(proposal.held_aside, rules, at, held_aside)
    }
}

// It ends without a line break.
Report is Shown {
  fn text(self) -> Text {
    var lines = List<Text>()
    for at, proposal in @proposals {
      lines.push("{at + 1}. {proposal.rule}")
      lines.push("   Earlier:    {proposal.earlier}")
      lines.push("   Held aside: {proposal.held_aside}")
      if proposal.fallback is some(alone) {
        lines.push("   Fallback:   {alone} without the rules above")
      }

      (earlier, held_aside) = (proposal.earlier.losses.size, proposal.held_aside.losses.size)
      if earlier > 0 or held_aside > 0 {
        lines.push(
          "   Loses:      a value that reviewers moved, "
            + "in {earlier.with_commas()} earlier and {held_aside.with_commas()} held-aside reviews"
        )
      }
    }

    if @proposals.is_empty() { lines.push("No rule was found.") }
    lines.push("")
    lines.push("Earlier:    {@earlier}")
    lines.push("Held aside: {@held_aside}")
    lines.push("Not used:   {@unreviewed.with_noun("unreviewed record", "unreviewed records")}")
    if @left_out > 0 {
      lines.push(
        "Left out:   {@left_out.with_noun("rule that was", "rules that were")} turned down"
      )
    }

    if @also_out > 0 {
      lines.push(
        "Also out:   {@also_out.with_noun("rule", "rules")} that relied on a turned-down one"
      )
    }

    lines.join("\n")
  }
}
