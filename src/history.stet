// What happened to each record, and which of them count as evidence.

import ./records { Record }

// `after` is the whole record as the reviewer left it, and not just the fields that changed.
pub type Status = unreviewed | approved(at: Moment) | corrected(at: Moment, after: Record)

// `record` is as it arrived, before any editing. The id is only a label, for the lists of successes
// and mistakes.
pub data Entry { id: Text, record: Record, status: Status }

// A record that somebody has looked at. Rules are learned and measured only from these.
pub data Review { id: Str, at: Moment, before: read Record, after: read Record }

fn Entry.review(self) -> Review? {
  claim (result is not none) == is_reviewed(self)
  claim if result is some(review) {
    review.id == @id and identical(review.before, @record) and match @status {
      :unreviewed => false
      :approved(at) => review.at == at and identical(review.after, @record)
      :corrected(at, after) => review.at == at and identical(review.after, after)
    }
  }

  match @status {
    :unreviewed => none
    :approved(at) => Review { id: @id, at, before: @record, after: @record }
    :corrected(at, after) => Review { id: @id, at, before: @record, after }
  }
}

pub fn reviews_in(history: [Entry]) -> List<Review> {
  claim identical(result, history.filter(is_reviewed).filter_map(entry => entry.review()))

  history.filter_map(entry => entry.review())
}

pub fn reviews_before(history: [Entry], cutoff: Moment) -> List<Review> {
  claim identical(
    result,
    history.filter(entry => is_earlier(entry, cutoff)).filter_map(entry => entry.review()),
  )

  history.filter_map(entry => if entry.review() is some(review) and review.at < cutoff {
    review
  } else {
    none
  })
}

pub fn reviews_from(history: [Entry], cutoff: Moment) -> List<Review> {
  claim identical(
    result,
    history.filter(entry => is_held_aside(entry, cutoff)).filter_map(entry => entry.review()),
  )

  history.filter_map(entry => if entry.review() is some(review) and review.at >= cutoff {
    review
  } else {
    none
  })
}

pub spec fn is_reviewed(entry: Entry) -> Bool { entry.status is not :unreviewed }

pub spec fn is_earlier(entry: Entry, cutoff: Moment) -> Bool {
  entry.status is :approved(at) | :corrected(at, _) and at < cutoff
}

pub spec fn is_held_aside(entry: Entry, cutoff: Moment) -> Bool {
  is_reviewed(entry) and not is_earlier(entry, cutoff)
}

// An exact fraction from 0 to 1, such as 0.95.
pub type Share = Decimal(4) where 0 <= it <= 1

// The number of units in a Share of 1.
pub const whole_share = 10_000

// Returns the latest cutoff that holds aside at least this share of the reviews, or none if there
// are no reviews. Those made at the same moment stay together, and a share of 0 holds none aside.
pub fn cutoff_for_latest(history: [Entry], share: Share) -> Moment? {
  times = reviews_in(history).map(review => review.at).sorted()
  last = try times.last()
  held_aside = (times.size * share.units).ceil_div(whole_share)
  if held_aside == 0 { last + 1ms } else { times[times.size - held_aside] }
}
