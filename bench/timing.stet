// Times the learning alone, without the making of its history.

import fixrules { Entry, Report, Settings }

pub fn timed_learn(label: Str, history: [Entry], cutoff: Moment, settings: Settings) -> Report {
  start = Clock.monotonic()
  report = fixrules.learn(history, cutoff, settings)
  Log.line("{label}: {report.proposals.size} rules in {Clock.monotonic() - start}")
  report
}
