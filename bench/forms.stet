// Forms whose fields nearly always have their usual value, so that most pairs of them are the same.
// Clerks usually set the terms, and nothing says when.

import fixrules { Entry, Record }
import random

// The shares are out of 100.
pub data Forms {
  reviews: Size = 5000,
  boxes: Size = 60,
  ticked: Size = 10,
  kinds_of_tick: Size = 1,
  terms_set: Size = 90,
  ticked_by_clerks: Size = 0,  // The share of forms in which they tick a box themselves.
}

pub fn Forms.drawn(edit rng: random.Rng) -> Forms {
  Forms {
    reviews: 3000 + rng.below(4000),
    boxes: 50 + rng.below(20),
    ticked: 3 + rng.below(15),
    kinds_of_tick: 1 + rng.below(4),
    terms_set: 70 + rng.below(22),
    ticked_by_clerks: rng.below(4),
  }
}

pub fn Forms.history(self, edit rng: random.Rng) -> List<Entry> {
  List.filled_by(@reviews, number => {
    var record = Record()
    for box in 0..@boxes {
      is_ticked = rng.below(100) < @ticked
      record["box{box}"] = if is_ticked { "Y".repeat(1 + rng.below(@kinds_of_tick)) } else { "N" }
    }

    var fixed = copy record
    if rng.below(100) < @terms_set { fixed["terms"] = "30" }
    if rng.below(100) < @ticked_by_clerks { fixed["box{rng.below(@boxes)}"] = "Y" }
    Entry { id: "{number}", record, status: :corrected(Moment.epoch(), fixed) }
  })
}
