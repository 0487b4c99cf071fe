// Reworks and fills, in rules that a user writes.

import fixrules { Entry, Record, Step, Tally }
import /src/helpers { always, rework }
import ./model

fn record_of(value: Str) -> Record { Map.of_pairs([(Text("a"), Text(value))]) }

fn reworked(step: Step, value: Str) -> Text {
  fixrules.apply([always(rework("a", step))], record_of(value))["a"]
}

test reworked {
  :tidy_spaces, "  a   b "                         => "a b"
  :tidy_spaces, " \ta \t  b\u{a0}"                 => "\ta \t b\u{a0}"
  :remove('-'), "-0113--496-"                      => "0113496"
  :remove('£'), "£1¢£"                             => "1¢"
  :keep_digits, "(0113) ٣ 497"                     => "0113497"
  :keep_digits, "+44 (113) 496-٣0"                 => "441134960"
  :upper_case, "é1 ß"                              => "É1 ß"
  :lower_case, "ÉVA@X"                             => "éva@x"
  :lower_case, "İ ΟΣ"                              => "i οσ"
  :capitalize, "ZOË O'NEIL-SMITH 2ND"              => "Zoë O'Neil-Smith 2nd"
  :capitalize, "élan ßa a\u{a0}b"                  => "Élan ßa A\u{a0}b"
  :replace_word("St", "Street"), "St St. Stone st" => "Street Street. Stone st"
  :replace_word("St", "Street"), "éSt 1St,St"      => "éSt 1St,Street"

  // Capitalizing can spoil a name. The last of these has an en dash.
  :capitalize, "o'brien's cafe"                    => "O'Brien'S Cafe"
  :capitalize, "ΝΙΚΟΣ"                             => "Νικοσ"
  :capitalize, "jean–luc"                          => "Jean–luc"

  // These would leave the field blank.
  :keep_digits, "ask Ann"                          => "ask Ann"
  :remove('-'), "--"                               => "--"
}

test "a skipped rework is neither a success nor a mistake, and a later rule may have the field" {
  rules = [always(rework("a", :tidy_spaces)), always(:clear("a"))]
  record = record_of(each("   ", "a b"))
  entry = Entry { id: "r", record, status: :corrected(model.moment_of(0), record_of("")) }
  expect fixrules.apply(rules, record)["a"] == ""
  expect fixrules.measure(rules, [entry]).tallies
    == [Tally {}, Tally { successes: ["r"], edits_saved: 1 }]
}

test "a joined pair is one action, which is skipped as a whole" {
  rules = [always(rework("a", :tidy_spaces, :keep_digits))]
  expect fixrules.apply(rules, record_of(" a "))["a"] == " a "

  history = [" 1", " 1a", "2"].map(value => {
    Entry {
      id: value,
      record: record_of(value),
      status: :corrected(model.moment_of(0), record_of("1")),
    }
  })

  expect fixrules.measure(rules, history).tallies
    == [Tally { successes: [" 1", " 1a"], edits_saved: 2 }]
}

test "the second half works on what the first leaves" {
  rule = always(rework("a", :capitalize, :replace_word("St", "Street")))
  expect fixrules.apply([rule], record_of("high st"))["a"] == "High Street"
}

test "a fill doesn't see what a rework did to its source" {
  rules = [always(rework("a", :replace_word("St", "Street"))), always(:fill("b", "a"))]
  fixed = fixrules.apply(rules, record_of("7 Mill St"))
  expect (fixed["a"], fixed["b"]) == ("7 Mill Street", "7 Mill St")
}

// The letters include some whose case changes in unusual ways.
table Piece | written: Str {
  space     | " "
  dash      | "-"
  pound     | "£"
  one       | "1"
  small     | "a"
  capital   | "A"
  accented  | "é"
  sharp     | "ß"
  dotted    | "İ"
}

test "a rework does what the model does" (pieces: List<Piece>, a: u8, b: u8) {
  steps = model.plain_steps
    + [Step.remove(' '), :remove('-'), :remove('£')]
    + [Step.replace_word("1", "a"), :replace_word("A", "é1"), :replace_word("a", "A")]

  (first, then) = (steps[Int(a) % steps.size], steps[Int(b) % steps.size])
  rule = always(rework("a", first, if model.is_in_order(first, then) { then } else { none }))
  record = record_of(pieces.map(piece => piece.written).join(""))
  expect fixrules.apply([rule], record) == model.run([rule], record)
}
