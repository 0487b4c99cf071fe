// Prints the rules and counts for a made-up history in which a great many rules come close, so that
// the search can rule few of them out. Its arguments are the kind of history, and a seed.

import fixrules { Entry, Settings }
import random
import ./forms { Forms }
import ./orders { Orders }
import ./timing { timed_learn }

// The seed of a drawn history also chooses its size and its habits.
type Kind = tick_boxes | drawn_forms | abbreviations | drawn_orders

fn case_of(kind: Kind, edit rng: random.Rng) -> (List<Entry>, Settings) {
  match kind {
    :tick_boxes => (Forms {}.history(edit rng), Settings {})
    :drawn_forms => (Forms.drawn(edit rng).history(edit rng), Settings {})
    :abbreviations => (Orders {}.history(edit rng), Settings { min_accuracy: 0.8 })
    :drawn_orders => (Orders.drawn(edit rng).history(edit rng), Settings { min_accuracy: 0.75 })
  }
}

fn usage() -> u8 {
  Log.line("usage: near_misses {Kind.all.map(kind => kind.name).join("|")} SEED")
  2
}

fn main() -> u8 {
  [name, number] = Env.args() else return usage()
  kind = Kind.from_name("{name}") else return usage()
  seed = u32.of(number.to_int() else return usage()) else return usage()

  var rng = random.new(seed)
  (history, settings) = case_of(kind, edit rng)
  report = timed_learn("{kind.name} {seed}", history, Moment.epoch() + 1m, settings)
  for proposal in report.proposals { Console.print("{proposal.rule} {proposal.earlier}") }
  0
}
