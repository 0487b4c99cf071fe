// What happened to each record, and which of them count as evidence.

part proofs/history

import ./records { Record }

// `after` is the whole record as the reviewer left it, and not just the fields that changed.
pub type Status = unreviewed | approved(at: Moment) | corrected(at: Moment, after: Record)

// `record` is as it arrived, before any editing. The id is only a label, for the lists of successes
// and mistakes.
pub data Entry { id: Text, record: Record, status: Status }

// A record that somebody has looked at. Rules are learned and measured only from these.
pub data Review { id: Str, at: Moment, before: read Record, after: read Record }

fn Entry.review(self) -> Review? {
  claim (result is not none) == is_reviewed(self)
  claim if result is some(review) {
    review.id == @id and identical(review.before, @record) and match @status {
      :unreviewed => false
      :approved(at) => review.at == at and identical(review.after, @record)
      :corrected(at, after) => review.at == at and identical(review.after, after)
    }
  }

  match @status {
    :unreviewed => none
    :approved(at) => Review { id: @id, at, before: @record, after: @record }
    :corrected(at, after) => Review { id: @id, at, before: @record, after }
  }
}

pub fn reviews_in(history: [Entry]) -> List<Review> {
  claim identical(result, history.filter(is_reviewed).filter_map(entry => entry.review()))
  claim result.size == history.count(is_reviewed)

  history.filter_map(entry => entry.review())
}

pub fn reviews_before(history: [Entry], cutoff: Moment) -> List<Review> {
  claim identical(
    result,
    history.filter(entry => is_earlier(entry, cutoff)).filter_map(entry => entry.review()),
  )

  history.filter_map(entry => if entry.review() is some(review) and review.at < cutoff {
    review
  } else {
    none
  })
}

pub fn reviews_from(history: [Entry], cutoff: Moment) -> List<Review> {
  claim identical(
    result,
    history.filter(entry => is_held_aside(entry, cutoff)).filter_map(entry => entry.review()),
  )

  history.filter_map(entry => if entry.review() is some(review) and review.at >= cutoff {
    review
  } else {
    none
  })
}

pub spec fn is_reviewed(entry: Entry) -> Bool { entry.status is not :unreviewed }

pub spec fn is_earlier(entry: Entry, cutoff: Moment) -> Bool {
  entry.status is :approved(at) | :corrected(at, _) and at < cutoff
}

pub spec fn is_held_aside(entry: Entry, cutoff: Moment) -> Bool {
  is_reviewed(entry) and not is_earlier(entry, cutoff)
}

// An exact fraction from 0 to 1, such as 0.95.
pub type Share = Decimal(4) where 0 <= it <= 1

// The number of units in a Share of 1.
pub const whole_share = 10_000

// Returns the latest cutoff that holds aside at least this share of the reviews, or none if there
// are no reviews. Those made at the same moment stay together, and a share of 0 holds none aside.
pub fn cutoff_for_latest(history: [Entry], share: Share) -> Moment? {
  claim is_cutoff_for(result, history, share)

  reviews = reviews_in(history)
  times = reviews.map(review => review.at).sorted()
  prove every cutoff: Moment {
    times.count(at => at >= cutoff) == count_held_aside(history, cutoff)
  } by {
    counts_by_review(history, cutoff)
    prove identical(reviews, history.filter_map(entry => entry.review()))
    prove reviews.count(review => review.at >= cutoff) == count_held_aside(history, cutoff)
    prove reviews.map(review => review.at).count(at => at >= cutoff)
      == count_held_aside(history, cutoff)
    prove times.count(at => at >= cutoff)
      == reviews.map(review => review.at).count(at => at >= cutoff)
  }

  last = try times.last()
  held_aside = (times.size * share.units).ceil_div(whole_share)
  if held_aside == 0 { return last + 1ms }

  proof counts_around(times, times.size - held_aside)
  prove times.size == history.count(is_reviewed)
  prove (held_aside - 1) * 10_000 < share.units * times.size <= held_aside * 10_000
  times[times.size - held_aside]
}

pub spec fn is_cutoff_for(answer: Moment?, history: [Entry], share: Share) -> Bool {
  reviews = history.count(is_reviewed)
  cutoff = answer else return reviews == 0
  if reviews == 0 { return false }

  // The last Moment that there is has none after it, so a review at that one is always held aside.
  if share.units == 0 {
    return count_held_aside(history, cutoff) == 0 or cutoff + 1us == cutoff
  }

  count_held_aside(history, cutoff) * 10_000 >= share.units * reviews and every later: Moment {
    later <= cutoff or count_held_aside(history, later) * 10_000 < share.units * reviews
  }
}

spec fn count_held_aside(history: [Entry], cutoff: Moment) -> Int {
  history.count(entry => is_held_aside(entry, cutoff))
}
