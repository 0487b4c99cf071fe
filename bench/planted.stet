// Compares a report with the rules that were planted in its history, by their wording.

import fixrules { Report }

// Logs each planted rule that was missed.
pub fn finds_all(report: Report, planted: [Text]) -> Bool {
  found = Set.of(report.rules().map(rule => rule.text()))
  missed = planted.filter(rule => not found.has(rule))
  for rule in missed { Log.line("missed: {rule}") }
  missed.is_empty()
}

// Logs each rule that wasn't planted.
pub fn finds_few_others(report: Report, planted: [Text], most: Size) -> Bool {
  others = Set.of(report.rules().map(rule => rule.text())).difference(Set.of(planted))
  for rule in others { Log.line("not planted: {rule}") }
  others.size <= most
}
