// Turns down some of the proposals for generated histories, and compares the rest with the model.

import fixrules { Entry, Report, Rule, Settings }
import random
import ./model
import ./offices { Demands, Office, cutoff, history_of, is_earlier, is_later, meets, settings_of }
import ./typists { Typists }

test "the rules that stay are the model's" (office: Office, demands: Demands, seed: u32) {
  expect_the_models_list(history_of(office), demands, seed)
}

test "the reworks that stay are the model's" (staff: Typists, demands: Demands, seed: u32) {
  expect_the_models_list(typists.history_of(staff), demands, seed)
}

fn expect_the_models_list(history: [Entry], demands: Demands, seed: u32) {
  earlier = history.filter(is_earlier)
  var rng = random.new(seed), turned_down = List<Rule>(), staying = List<Rule>()
  var also_out = 0
  for rule in fixrules.learn(history, cutoff, settings_of(demands)).rules() {
    if rng.below(3) == 0 {
      turned_down.push(written_backward(rule))
    } else if holds_up_after(staying, rule, earlier, demands) {
      staying.push(rule)
    } else {
      also_out += 1
    }
  }

  report = fixrules.learn(history, cutoff, Settings { ..settings_of(demands), turned_down })
  expect report.rules() == staying and report.left_out == turned_down.size
  expect report.also_out == also_out
  expect_fresh_counts(report, history, demands)
}

fn written_backward(rule: Rule) -> Rule {
  action = if rule.action is :swap(a, b) { fixrules.Action.swap(b, a) } else { rule.action }
  Rule { when: rule.when.reversed(), action, unless: rule.unless }
}

fn holds_up_after(above: [Rule], rule: Rule, history: [Entry], demands: Demands) -> Bool {
  tally = model.tally_after(above, rule, history)
  successes = history.filter(entry => tally.successes.has(entry.id))
  meets(demands, tally.successes.size, tally.mistakes.size)
    and tally.edits_saved > 0
    and model.has_grounds(rule.action, successes, demands.support)
}

fn expect_fresh_counts(report: Report, history: [Entry], demands: Demands) {
  (rules, earlier, later) = (report.rules(), history.filter(is_earlier), history.filter(is_later))
  for at, proposal in report.proposals {
    expect proposal.earlier == model.tally_in(rules, at, earlier)
    expect proposal.held_aside == model.tally_in(rules, at, later)

    wrong_alone = model.tally_after([], proposal.rule, earlier).mistakes.size
    expect (proposal.fallback is not none)
      == (wrong_alone >= proposal.earlier.mistakes.size + demands.support)
  }

  expect report.earlier == fixrules.measure(rules, earlier).totals
  expect report.held_aside == fixrules.measure(rules, later).totals
}

test "another office's rules change nothing, if they aren't proposed here" (
  office: Office,
  other: Office,
  demands: Demands,
) {
  (history, settings) = (history_of(office), settings_of(demands))
  report = fixrules.learn(history, cutoff, settings)
  turned_down = fixrules.learn(history_of(other), cutoff, settings).rules().filter(theirs => {
    not report.rules().any(ours => {
      ours.action == theirs.action
        and ours.unless == theirs.unless
        and Set.of(ours.when) == Set.of(theirs.when)
    })
  })

  expect fixrules.learn(history, cutoff, Settings { ..settings, turned_down }) == report
}
