fn explained(before: Str, after: Str) -> List<Text> {
  reworks_between(before, after).map(rework => rework.phrase("x").replace(" in x", "")).sorted()
}

test "an edit can have several explanations, or none" {
  expect explained("0113-496", "0113496") == ["keep only the digits", `remove "-" from x`]
  expect explained("1 High St", "1 High Street") == [`replace the word "St" with "Street"`]
  expect explained("ls1 1ab ", "LS1 1AB") == ["tidy the spaces and then make x upper case"]
  expect explained(" ls1-1ab x", "LS11AB X").is_empty()
  expect explained(each("", "a"), each("", "a")).is_empty()
}

test "a pair isn't listed if one of its halves is enough" {
  expect explained(" 1-2", "12") == [
    "keep only the digits",
    `remove " " from x and then remove "-" from x`,
    `tidy the spaces and then remove "-" from x`,
  ]
}

test "a character from outside ASCII can be removed along with any other step" {
  pairs: List<(Str, Str, Step, Step)> = [
    ("£1,000.50", "1000.50", :remove(','), :remove('£')),
    ("€1£2€", "12", :remove('£'), :remove('€')),
    ("ıéÂé", "IÉÉ", :remove('Â'), :upper_case),
    ("\u{feff}1 St", "1 Street", :remove('\u{feff}'), :replace_word("St", "Street")),
    ("St Ann\u{200b}", "Saint Ann", :remove('\u{200b}'), :replace_word("St", "Saint")),
  ]

  for (before, after, first, then) in pairs {
    expect reworks_between(before, after).has(Rework { first, then })
  }
}

table Piece | written: Str {
  space     | " "
  dash      | "-"
  one       | "1"
  small     | "a"
  capital   | "A"
}

fn all_steps() -> List<Step> {
  words: List<Text> = ["1", "a", "A", "a1", "Aa"]
  [
    Step.tidy_spaces,
    :remove(' '),
    :remove('-'),
    :keep_digits,
    :upper_case,
    :lower_case,
    :capitalize,
  ] + words.flat_map(word => words.map(by => Step.replace_word(word, by)))
}

test "every rework is found from an edit that needs it, and nothing else is" (pieces: [Piece?; 7]) {
  before = pieces.filter_map(piece => piece?.written).join("")
  steps = all_steps()
  for first in steps {
    if Rework { first }.changed(before) is some(after) {
      expect reworks_between(before, after).has(Rework { first })
    }

    for then in steps.filter(then => first.goes_before(then)) {
      after = Rework { first, then }.changed(before) else continue
      found = reworks_between(before, after)
      expect found.all(rework => rework.changed(before) == after)

      // README.md's Limits say why a word isn't replaced twice.
      is_redone = first is :replace_word(_, by) and then is :replace_word(word, _) and by == word
      is_needed = first.run(before) != after and then.run(before) != after
      expect found.has(Rework { first, then }) == (is_needed and not is_redone)
    }
  }
}
