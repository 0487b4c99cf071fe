// Proposes correction rules from records that people have fixed by hand.

pub module

import ./src/conditions
import ./src/grounds
import ./src/history as histories
import ./src/records
import ./src/replay
import ./src/report
import ./src/reworks
import ./src/rules as rule_lists
import ./src/settings as user_settings
import ./src/sifting

pub type Word = reworks.Word
pub type Removable = reworks.Removable

// What goes in.
pub type Record = records.Record
pub type Entry = histories.Entry
pub type Status = histories.Status
pub type Share = histories.Share
pub type Positive = user_settings.Positive
pub type Settings = user_settings.Settings

// Rules.
pub type Test = conditions.Test
pub type Condition = conditions.Condition
pub type Step = reworks.Step
pub type Rework = reworks.Rework
pub type Action = rule_lists.Action
pub type Rule = rule_lists.Rule

// What comes out.
pub type Counts = replay.Counts
pub type Tally = replay.Tally
pub type Totals = replay.Totals
pub type Measurement = replay.Measurement
pub type Proposal = report.Proposal
pub type Report = report.Report

// Proposes rules from the reviews made before the cutoff. Those made at it or later are held aside,
// and only measure the rules. Unreviewed records are counted, and otherwise ignored. A
// proposal that's turned down is left out, and so is any that isn't good enough without it.
pub fn learn(history: [Entry], cutoff: Moment, settings: Settings = Settings {}) -> Report {
  spec earlier = histories.reviews_before(history, cutoff)
  spec held_aside = histories.reviews_from(history, cutoff)

  claim report.all_meet(result.proposals, settings)
  claim grounds.are_grounded(result.rules(), earlier, settings.min_support)
  claim report.has_exact_counts(result, earlier, held_aside)
  claim report.marks_fallbacks(result.proposals, earlier, settings)
  claim result.unreviewed == history.count(entry => not histories.is_reviewed(entry))

  // No rule that was turned down is shown, and those that the search found are counted.
  claim every proposal in result.proposals { not settings.is_against(proposal.rule) }
  claim result.left_out
    == report.propose(earlier, settings).count(rule => settings.is_against(rule))

  // No rule goes without being counted.
  claim result.proposals.size + result.left_out + result.also_out
    == report.propose(earlier, settings).size

  // The list never adds work on the reviews that it came from.
  claim result.earlier.edits_left <= result.earlier.edits_made - result.proposals.size

  // An empty list would satisfy all of those. This says that only sifting loses what the search
  // found.
  claim result.rules() == sifting.sift(report.propose(earlier, settings), earlier, settings)

  report.learn(history, cutoff, settings)
}

// Replays any list of rules over all of the history's reviews. Use it after dropping, editing or
// reordering proposals, or to see how saved rules are doing on new reviews.
pub fn measure(rules: [Rule], history: [Entry]) -> Measurement {
  spec reviews = histories.reviews_in(history)

  claim replay.are_exact(result.tallies, rules, reviews)
  claim replay.are_exact_totals(result.totals, rules, reviews)
  claim replay.owns_up(result.totals, result.tallies, rules, reviews)

  replay.measure(rules, histories.reviews_in(history))
}

// Returns the record as the rules leave it. Each rule reads the record as it arrived, and is
// skipped if an earlier one has changed one of its fields.
pub fn apply(rules: [Rule], record: Record) -> Record {
  claim rule_lists.is_result_of(result, rules, rules.size, record)

  // Whichever rules fire, a field that none of them names isn't changed, added or dropped.
  claim every field: Text {
    result.get(field) == record.get(field) or rules.any(rule => rule.action.names(field))
  }

  // No rework or fill blanks a field.
  claim every field: Text {
    if records.value_of(record, field) != "" and records.value_of(result, field) == "" {
      rules.any(rule => rule.action.names(field) and rule.action is not :rework(_, _) | :fill(_, _))
    }
  }

  // No fill changes a field that has a value, so none changes its source either.
  claim every field: Text {
    if records.value_of(record, field) != "" and result.get(field) != record.get(field) {
      rules.any(rule => rule.action.names(field) and rule.action is not :fill(_, _))
    }
  }

  rule_lists.apply(rules, record)
}

// Returns the latest cutoff that holds aside at least this share of the reviews, or none if there
// are no reviews. Those made at the same moment stay together, and a share of 0 holds none aside.
pub fn cutoff_for_latest(history: [Entry], share: Share) -> Moment? {
  claim histories.is_cutoff_for(result, history, share)

  histories.cutoff_for_latest(history, share)
}
