// A rule can be right about its own field, and still erase a value that reviewers moved elsewhere.

import fixrules { Entry, Report, Settings }
import /src/helpers { always, changed, unchanged }
import ./clerks { held_aside, unrelated_values }
import ./offices { cutoff }

// Returns the report's lines about its proposals.
fn proposal_lines(report: Report) -> List<Text> {
  report.text().cut_text("\n\n").0.lines().map(line => Text(line))
}

fn moved_emails(arrives_as: Str) -> List<Entry> {
  changed(20, "email={arrives_as}|notes=u#@x.org", "email=u#@x.org|notes=")
    + unchanged(20, "email=v#@x.org|notes=call first")
    + held_aside(changed(5, "email={arrives_as}|notes=w#@x.org", "email=w#@x.org|notes="))
}

test "a rule that erases a moved value is proposed with a warning" {
  expect proposal_lines(fixrules.learn(moved_emails("unknown"), cutoff)) == [
    `1. When notes has the word "org", clear notes.`,
    "   Earlier:    20 right, 0 wrong, saves 20 edits",
    "   Held aside: 5 right, 0 wrong, saves 5 edits",
    "   Loses:      a value that reviewers moved, in 20 earlier and 5 held-aside reviews",
  ]
}

test "a program can read the ids of the reviews in which a value is lost" {
  var history = moved_emails("unknown")
  for number, edit entry in history { entry.id = "r{number}" }
  ids = history.map(entry => entry.id)

  proposal = fixrules.learn(history, cutoff).proposals[0]
  expect proposal.earlier.losses == ids[..20] and proposal.held_aside.losses == ids[40..]
  expect fixrules.measure([proposal.rule], history).tallies[0].losses == ids[..20] + ids[40..]
}

test "a loss in the held-aside reviews alone gets a warning" {
  history = changed(5, "notes=x", "notes=") + held_aside(changed(1, "notes=x", "code=x"))
  expect proposal_lines(fixrules.learn(history, cutoff)).last()
    == "   Loses:      a value that reviewers moved, in 0 earlier and 1 held-aside reviews"
}

test "the warning comes after a fallback's line, and its counts have commas" {
  history = changed(10, "ref=none|notes=rush", "ref=none|notes=Rush order")
    + unrelated_values(1200).flat_map(ref => changed(1, "ref=none|notes={ref}", "ref={ref}|notes="))

  lines = proposal_lines(fixrules.learn(history, cutoff))
  expect lines[0] == `1. When notes is "rush", set notes to "Rush order".`
  expect lines[3..] == [
    "2. When notes is text with no digit, clear notes.",
    "   Earlier:    1,200 right, 0 wrong, saves 1,200 edits",
    "   Held aside: 0 right, 0 wrong, saves 0 edits",
    "   Fallback:   1,200 right, 10 wrong without the rules above",
    "   Loses:      a value that reviewers moved, in 1,200 earlier and 0 held-aside reviews",
  ]
}

// Counts the losses of a rule that always clears a, in one review.
fn losses_of_clearing(before: Str, after: Str) -> Int {
  rule = always(:clear("a"))
  fixrules.measure([rule], changed(1, before, after)).tallies[0].losses.size
}

test losses_of_clearing {
  "a=x", "b=x|c=x"     => 1  // A review counts once.
  "a=x", "a=x|b=x"     => 1  // The reviewer kept a copy, so the rule is a mistake too.
  "a=x", "a=x"         => 0  // It's a mistake, but nothing was moved.
  "a=x", "b=X"         => 0
  "a=x y", "b=x|c=y"   => 0
  "a=x|c=x", "b=x|c=x" => 0  // Another field still has it.
  "a=|b=x", "a=|b="    => 0
}

test "two rules that erase both copies of a value lose it, but only if it was moved" {
  rules = [always(:clear("a")), always(:clear("b"))]
  (after, losses) = each(("c=x", 1), ("b=x", 0))
  tallies = fixrules.measure(rules, changed(1, "a=x|b=x", after)).tallies
  expect tallies.map(tally => tally.losses.size) == [losses, losses]
}

test "a swap that makes the move loses nothing" {
  expect proposal_lines(fixrules.learn(moved_emails(""), cutoff)) == [
    "1. When email is blank, swap email with notes.",
    "   Earlier:    20 right, 0 wrong, saves 40 edits",
    "   Held aside: 5 right, 0 wrong, saves 10 edits",
  ]
}

test "when an address moves up a line, only the rule that erases the town is blamed" {
  var history = List<Entry>()
  for n in 0..20 {
    town = ["Leeds", "York", "Hull", "Bath", "Ely"][n % 5]
    moved_up = "line1={n + 1} Mill Road|line2={town}|line3="
    history += changed(1, "line1=|line2={n + 1} Mill Road|line3={town}", moved_up)
    history += unchanged(1, moved_up)
  }

  expect proposal_lines(fixrules.learn(history, cutoff)) == [
    "1. Always fill in line1 from line2.",
    "   Earlier:    20 right, 0 wrong, saves 20 edits",
    "   Held aside: 0 right, 0 wrong, saves 0 edits",
    "2. When line3 is text with no digit, clear line3.",
    "   Earlier:    20 right, 0 wrong, saves 20 edits",
    "   Held aside: 0 right, 0 wrong, saves 0 edits",
    "   Loses:      a value that reviewers moved, in 20 earlier and 0 held-aside reviews",
  ]
}

test "a value isn't lost if a later rule writes it, until that one is turned down" {
  history = changed(10, "priority=normal|notes=urgent", "priority=urgent|notes=")
    + unchanged(10, "priority=normal|notes=none")

  report = fixrules.learn(history, cutoff)
  expect not report.text().contains("Loses")
  expect report.rules().map(rule => rule.text())
    == [`When notes is "urgent", clear notes.`, `When notes is "urgent", set priority to "urgent".`]

  turned_down = report.rules()[1..]
  expect proposal_lines(fixrules.learn(history, cutoff, Settings { turned_down })) == [
    `1. When notes is "urgent", clear notes.`,
    "   Earlier:    10 right, 0 wrong, saves 10 edits",
    "   Held aside: 0 right, 0 wrong, saves 0 edits",
    "   Loses:      a value that reviewers moved, in 10 earlier and 0 held-aside reviews",
  ]
}
