import fixrules { Condition, Rule }
import json

test "rules read back from JSON as they were" (rules: List<Rule>) {
  expect json.decode_strict<List<Rule>>(json.encode(rules)) == rules
}

// Users keep rules in files, so these spellings mustn't change.
test "saved rules keep their meaning" {
  saved = """
    [
      \{"when": [\{"field": "a", "test": \{"equals": "UK"}}], "action": \{"replace": ["a", "GB"]},
       "unless": \{"field": "b", "test": \{"has_word": "old"}}},
      \{"when": [\{"field": "a", "test": \{"same_as": "b"}}, \{"field": "a", "test": "filled"},
                \{"field": "c", "test": \{"starts_with": "x"}}, \{"field": "c", "test": "has_digit"}],
       "action": \{"clear": "a"}},
      \{"when": [\{"field": "a", "test": \{"contains": "@"}}, \{"field": "b", "test": "all_digits"},
                \{"field": "a", "test": "has_no_digit"}],
       "action": \{"swap": ["a", "b"]}}
    ]
    """

  expect json.decode_strict<List<Rule>>(saved).map(rule => rule.text()) == [
    `When a is "UK", set a to "GB", unless b has the word "old".`,
    `When a is the same as b and a isn't blank and c starts with "x" and c has a digit, clear a.`,
    `When a contains "@" and b is all digits and a is text with no digit, swap a with b.`,
  ]
}
