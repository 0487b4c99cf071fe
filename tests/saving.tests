import fixrules { Condition, Rule }
import json

test "rules read back from JSON as they were" (rules: List<Rule>) {
  expect json.decode_strict<List<Rule>>(json.encode(rules)) == rules
}

// Users keep rules in files, so these spellings mustn't change.
test "saved rules keep their meaning" {
  saved = """
    [
      \{"when": [\{"field": "a", "test": \{"equals": "UK"}}], "action": \{"replace": ["a", "GB"]},
       "unless": \{"field": "b", "test": \{"has_word": "old"}}},
      \{"when": [\{"field": "a", "test": \{"same_as": "b"}}, \{"field": "a", "test": "filled"},
                \{"field": "c", "test": \{"starts_with": "x"}}, \{"field": "c", "test": "has_digit"}],
       "action": \{"clear": "a"}},
      \{"when": [\{"field": "a", "test": \{"contains": "@"}}, \{"field": "b", "test": "all_digits"},
                \{"field": "a", "test": "has_no_digit"}],
       "action": \{"swap": ["a", "b"]}}
    ]
    """

  expect json.decode_strict<List<Rule>>(saved).map(rule => rule.text()) == [
    `When a is "UK", set a to "GB", unless b has the word "old".`,
    `When a is the same as b and a isn't blank and c starts with "x" and c has a digit, clear a.`,
    `When a contains "@" and b is all digits and a is text with no digit, swap a with b.`,
  ]
}

test "saved reworks and fills keep their meaning" {
  actions: List<(Str, Str)> = [
    (`{"rework":["a",{"first":"tidy_spaces"}]}`, "tidy the spaces in a"),
    (`{"rework":["a",{"first":{"remove":"-"}}]}`, `remove "-" from a`),
    (`{"rework":["a",{"first":"keep_digits"}]}`, "keep only the digits in a"),
    (`{"rework":["a",{"first":"upper_case"}]}`, "make a upper case"),
    (`{"rework":["a",{"first":"lower_case"}]}`, "make a lower case"),
    (`{"rework":["a",{"first":"capitalize"}]}`, "capitalize the words in a"),
    (
      `{"rework":["a",{"first":{"replace_word":["St","Street"]}}]}`,
      `replace the word "St" with "Street" in a`,
    ),
    (
      `{"rework":["a",{"first":{"remove":","},"then":{"remove":"£"}}]}`,
      `remove "," from a and then remove "£" from a`,
    ),
    (`{"fill":["a","b"]}`, "fill in a from b"),
  ]

  for (action, phrase) in actions {
    saved = "\{\"when\":[],\"action\":{action}}"
    rule = json.decode_strict<Rule>(saved)
    expect rule.text() == "Always {phrase}."
    expect json.encode(rule) == saved
  }
}

test "a rework that isn't one of those described doesn't load" {
  saved = each(
    `{"first":"upper_case","then":"tidy_spaces"}`,
    `{"first":"upper_case","then":"upper_case"}`,
    `{"first":{"remove":"£"},"then":{"remove":","}}`,
    `{"first":{"replace_word":["St","Street"]},"then":{"replace_word":["Rd","Road"]}}`,
    `{"first":{"remove":"a"}}`,
    `{"first":{"remove":"--"}}`,
    `{"first":{"replace_word":["St.","Street"]}}`,
    `{"first":{"replace_word":["St",""]}}`,
  )

  expect json.decode_strict<fixrules.Rework>(saved) fails json.Error { .. }
}
