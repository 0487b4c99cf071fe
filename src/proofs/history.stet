// The lemmas behind the claim on cutoff_for_latest.

part of history

// A cutoff at one of the sorted times keeps all from there on, and any later one keeps fewer.
proof fn counts_around(times: [Moment], first: Int) {
  require 0 <= first < times.size
  require every i in 0..times.size {
    every j in i..times.size { times[i] <= times[j] }
  }

  claim times.count(at => at >= times[first]) >= times.size - first
  claim every later: Moment {
    later <= times[first] or times.count(at => at >= later) < times.size - first
  }
}

proof fn counts_by_review(history: [Entry], cutoff: Moment) {
  decreases history.size

  claim history.filter_map(entry => entry.review()).count(review => review.at >= cutoff)
    == count_held_aside(history, cutoff)

  if history.last() is some(last) {
    rest = history[..history.size - 1]
    counts_by_review(rest, cutoff)
  }
}
