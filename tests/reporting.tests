// The lines that a report prints for each proposal.

import fixrules { Counts }
import ./offices { Demands, Office, cutoff, history_of, settings_of }

test "a rule has its counts, then any as a fallback, and then any losses" (
  office: Office,
  demands: Demands,
) {
  report = fixrules.learn(history_of(office), cutoff, settings_of(demands))
  var expected = List<Text>()
  for at, proposal in report.proposals {
    expected.push("{at + 1}. {proposal.rule}")
    expected.push("   Earlier:    {proposal.earlier}")
    expected.push("   Held aside: {proposal.held_aside}")
    if proposal.fallback is some(Counts { successes, mistakes }) {
      expected.push("   Fallback:   {successes} right, {mistakes} wrong without the rules above")
    }

    (earlier, later) = (proposal.earlier.losses.size, proposal.held_aside.losses.size)
    if earlier + later > 0 {
      expected.push(
        "   Loses:      a value that reviewers moved, in {earlier} earlier and {later} held-aside reviews"
      )
    }
  }

  if not expected.is_empty() {
    expect report.text().cut_text("\n\n").0 == expected.join("\n")
  }
}
