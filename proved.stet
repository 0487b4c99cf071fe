// Laws that compare two calls. This file is only here for its proofs, and users can't import it.

import ./fixrules { Entry, Settings, learn }
import ./src/history { is_earlier, is_held_aside, is_reviewed }
import ./src/sifting { is_drawn_from }

// Histories with the same earlier reviews get the same rules and fallbacks, whatever else they
// have.
pub proof fn held_aside_reviews_choose_nothing(
  a: [Entry],
  b: [Entry],
  cutoff: Moment,
  settings: Settings,
) {
  require identical(
    a.filter(entry => is_earlier(entry, cutoff)),
    b.filter(entry => is_earlier(entry, cutoff)),
  )

  claim if learn(a, cutoff, settings) returns first {
    if learn(b, cutoff, settings) returns second {
      first.rules() == second.rules()
        and first.left_out == second.left_out
        and first.also_out == second.also_out
        and every at, proposal in first.proposals {
          proposal.fallback == second.proposals[at].fallback
        }
    }
  }
}

// Histories with the same reviews get the same rules and counts, whatever is unreviewed in them.
pub proof fn unreviewed_records_count_for_nothing(
  a: [Entry],
  b: [Entry],
  cutoff: Moment,
  settings: Settings,
) {
  require identical(a.filter(is_reviewed), b.filter(is_reviewed))

  claim if learn(a, cutoff, settings) returns first {
    if learn(b, cutoff, settings) returns second {
      first.proposals == second.proposals
        and first.earlier == second.earlier
        and first.held_aside == second.held_aside
        and first.left_out == second.left_out
        and first.also_out == second.also_out
    }
  }

  both_sides_are_reviewed(a, cutoff)
  both_sides_are_reviewed(b, cutoff)
}

// Compared with turning nothing down, no rule comes in or moves, and each rule that would have been
// shown is still shown or is counted.
pub proof fn turning_down_only_takes_away(history: [Entry], cutoff: Moment, settings: Settings) {
  claim if learn(history, cutoff, Settings { ..settings, turned_down: [] }) returns usual {
    if learn(history, cutoff, settings) returns sifted {
      is_drawn_from(sifted.rules(), usual.rules())
        and sifted.left_out == usual.rules().count(rule => settings.is_against(rule))
        and sifted.proposals.size + sifted.left_out + sifted.also_out == usual.proposals.size
    }
  }
}

// Turning down rules that wouldn't have been shown has no effect at all.
pub proof fn other_rules_change_nothing(history: [Entry], cutoff: Moment, settings: Settings) {
  claim if learn(history, cutoff, Settings { ..settings, turned_down: [] }) returns usual {
    if learn(history, cutoff, settings) returns sifted {
      usual.rules().any(rule => settings.is_against(rule)) or sifted == usual
    }
  }
}

proof fn both_sides_are_reviewed(history: [Entry], cutoff: Moment) {
  spec reviewed = history.filter(is_reviewed)
  claim identical(
    history.filter(entry => is_earlier(entry, cutoff)),
    reviewed.filter(entry => is_earlier(entry, cutoff)),
  )
  claim identical(
    history.filter(entry => is_held_aside(entry, cutoff)),
    reviewed.filter(entry => is_held_aside(entry, cutoff)),
  )
}
