// Builds histories of invoices, and learns from a history. src/helpers.tests has the builders that
// the tests in src/ share.

import fixrules { Entry, Record, Settings }
import ./model
import ./offices { cutoff }

pub fn invoice(supplier: Str, field: Str, value: Str) -> Record {
  Map.of_pairs([(Text("supplier"), Text(supplier)), (Text(field), Text(value))])
}

// These are reviewed before the cutoff.
pub fn reviewed(copies: Size, before: Record, after: Record) -> List<Entry> {
  List.filled(copies, Entry {
    id: "",
    record: before,
    status: :corrected(model.moment_of(0), after),
  })
}

pub fn filed(copies: Size, supplier: Str, account: Str, arrives_as: Str = "") -> List<Entry> {
  reviewed(copies, invoice(supplier, "account", arrives_as), invoice(supplier, "account", account))
}

// Returns different Chinese characters, so that no word or prefix picks out several of them.
pub fn unrelated_values(count: Size) -> List<Text> {
  List.filled_by(count, n => "{Char.of(u32(0x4e00 + n)) else panic("too many values")}")
}

pub fn filed_for_strangers(count: Size, account: Str) -> List<Entry> {
  unrelated_values(count).flat_map(name => filed(1, name, account))
}

// Moves corrections to the cutoff.
pub fn held_aside(history: [Entry]) -> List<Entry> {
  history.map(entry => {
    :corrected(_, after) = entry.status else panic("these were all corrected")
    Entry { ..entry, status: :corrected(cutoff, after) }
  })
}

// Returns each rule, with its counts on the earlier reviews.
pub fn counted_rules(history: [Entry], settings: Settings = Settings {}) -> List<(Text, Int, Int)> {
  fixrules.learn(history, cutoff, settings).proposals.map(proposal => {
    (proposal.rule.text(), proposal.earlier.successes.size, proposal.earlier.mistakes.size)
  })
}

pub fn rules_from(history: [Entry], settings: Settings = Settings {}) -> List<Text> {
  fixrules.learn(history, cutoff, settings).rules().map(rule => rule.text())
}
