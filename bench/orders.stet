// Orders whose item may have several abbreviations, which clerks always write out. Each pair of
// abbreviations has rules that get some items wrong, and so they all wait for each other.

import fixrules { Entry, Record }
import random

pub data Orders {
  reviews: Size = 100_000,
  abbreviations: Size = 20,
  words: Size = 2,
  abbreviated: Size = 15,  // How many words in 100.
}

pub fn Orders.drawn(edit rng: random.Rng) -> Orders {
  Orders {
    reviews: 60_000 + rng.below(40_000),
    abbreviations: 14 + rng.below(10),
    words: 2 + rng.below(2),
    abbreviated: 8 + rng.below(8),
  }
}

pub fn Orders.history(self, edit rng: random.Rng) -> List<Entry> {
  List.filled_by(@reviews, number => {
    var record = Record()
    record["name"] = "First{rng.below(12)} Last{rng.below(5000)}"
    record["amount"] = "{rng.below(5000)}.{rng.below(100).zero_pad(2)}"
    record["date"] = "2026-{(1 + rng.below(12)).zero_pad(2)}-{(1 + rng.below(28)).zero_pad(2)}"
    record["city"] = ["Leeds", "York", "Hull", "Bath", "Ely", "London"][rng.below(6)]
    record["source"] = ["web", "post", "email"][rng.below(3)]
    record["item"] = "{rng.below(1000)}"
    for _ in 0..@words {
      length = if rng.below(100) < @abbreviated { "Short" } else { "Long" }
      record["item"] += " {length}{rng.below(@abbreviations)}"
    }

    var fixed = copy record
    fixed["item"] = record["item"].replace("Short", "Long")
    Entry { id: "{number}", record, status: :corrected(Moment.epoch(), fixed) }
  })
}
