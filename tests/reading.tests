// People adopt rules by reading them, so what's printed has to show all that a rule says.

import fixrules { Entry, Record }
import ./model
import ./offices { cutoff }

fn record_of(name: Str) -> Record { Map.of_pairs([(Text("name"), Text(name))]) }

// Returns the rule that's proposed when clerks keep making this one fix.
fn rule_for(before: Str, after: Str) -> Text {
  status: fixrules.Status = :corrected(model.moment_of(0), record_of(after))
  history = List.filled(5, Entry { id: "", record: record_of(before), status })
  fixrules.learn(history, cutoff).rules()[0].text()
}

test rule_for {
  "GB\u{200b}", "GB"  => `When name is "GB\u{200b}", set name to "GB".`
  "\u{feff}GB", "GB"  => `When name is "\u{feff}GB", set name to "GB".`
  "GB", "G\u{ad}B"    => `When name is "GB", set name to "G\u{00ad}B".`
  "Zoe\u{308}", "Zoë" => `When name is "Zoe\u{0308}", set name to "Zoë".`
}
