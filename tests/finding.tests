// Each kind of condition that the README lists, in a history that nothing else explains.

import fixrules { Entry, Record, Settings }
import ./model
import ./offices { cutoff }

fn record_of(x: Str, note: Str) -> Record {
  Map.of_pairs([(Text("x"), Text(x)), (Text("note"), Text(note))])
}

// Clerks cleared the note when x had one of the `fixed` values, and left it for the `approved`.
// Returns the one condition that tells those apart, if any is found.
fn condition_for(fixed: [Str], approved: [Str]) -> Text? {
  at = model.moment_of(0)
  history = fixed.map(x => {
    Entry { id: x, record: record_of(x, "old"), status: :corrected(at, record_of(x, "")) }
  }) + approved.map(x => Entry { id: x, record: record_of(x, "old"), status: :approved(at) })

  settings = Settings { min_support: fixed.size, max_conditions: 1 }
  rule = try fixrules.learn(history, cutoff, settings).rules().first()
  rule.when[0].text()
}

test condition_for {
  ["UK", "UK"], ["UK 1", "uk"]                            => `x is "UK"`
  ["", ""], [" ", "a"]                                    => "x is blank"
  ["a", "1", " "], [""]                                   => "x isn't blank"
  ["PO Box 1", "Box", "é,Box"], ["PO Boxer 1", "é,InBox"] => `x has the word "Box"`
  ["a b c d e f g Zoë", "Zoë-1"], ["a b c d e f g Zoé"]   => `x has the word "Zoë"`
  ["12", "345", "0"], ["1a", "34.5", "-0", "٣", ""]       => "x is all digits"
  ["a1", "23", "9-b"], ["a", "-b", "٣", ""]               => "x has a digit"
  ["a", "b-c", "٣"], ["a1", "2", ""]                      => "x is text with no digit"
}

test "a prefix can have up to four characters, however many bytes those take" {
  letter = each("a", "é", "𝔞")
  length = each(1..=9)
  prefix = letter.repeat(length)
  found = condition_for(["{prefix}x", "{prefix}y"], ["{letter.repeat(length - 1)}z"])
  if length <= 4 { expect found == "x starts with \"{prefix}\"" } else { expect found is none }
}

const marks = " !\"#$%&'()*+,-./:;<=>?@[\\]^_`\{|}~"

test "every ASCII punctuation mark is looked for, and a space, but no other character" {
  c = Char(u8(each(0..128)))

  // It comes after the longest prefix, and the two values have no word in common.
  found = condition_for(["a1111{c}b", "c2222{c}d"], ["a1111éb", "c2222éd"])
  if marks.contains("{c}") {
    expect found == fixrules.Condition { field: "x", test: :contains("{c}") }.text()
  } else {
    expect found is none
  }
}

// In the rest, several conditions fit the same reviews.

test "the longest prefix that fits is preferred" {
  expect condition_for(["BT1x", "BT1y"], ["L1"]) == `x starts with "BT1"`
  expect condition_for(["BT123x", "BT123y"], ["L1"]) == `x starts with "BT12"`
}

test "the longest word that fits is preferred, wherever it is in the alphabet" {
  word = each("Avenue", "Street")
  expect condition_for(["1 Elm {word}", "2 Elm {word}"], ["3"]) == "x has the word \"{word}\""
}

test "a whole value is preferred, then a word, a prefix, a mark, and digits" {
  expect condition_for(["ab-1", "ab-1"], [""]) == `x is "ab-1"`
  expect condition_for(["ab-1", "ab-2"], [""]) == `x has the word "ab"`
  expect condition_for(["ab-1", "ac-2"], [""]) == `x starts with "a"`
  expect condition_for(["ab-1", "cd-2"], [""]) == `x contains "-"`
  expect condition_for(["1", "2"], [""]) == "x is all digits"
  expect condition_for(["a1", "b2"], [""]) == "x has a digit"
  expect condition_for(["a", "b"], [""]) == "x is text with no digit"
}
