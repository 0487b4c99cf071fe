// People adopt rules by reading them, so what's printed has to show all that a rule says.

import fixrules { Entry, Record, Rework, Rule, Tally }
import unicode
import ./clerks { approved, changed, rules_from }
import ./model
import ./offices { cutoff }

fn record_of(name: Str) -> Record { Map.of_pairs([(Text("name"), Text(name))]) }

// Returns the rule that's proposed when clerks keep making this one fix.
fn rule_for(before: Str, after: Str) -> Text {
  status: fixrules.Status = :corrected(model.moment_of(0), record_of(after))
  history = List.filled(5, Entry { id: "", record: record_of(before), status })
  fixrules.learn(history, cutoff).rules()[0].text()
}

test rule_for {
  "GB\u{200b}", "GB"  => `When name is "GB\u{200b}", set name to "GB".`
  "\u{feff}GB", "GB"  => `When name is "\u{feff}GB", set name to "GB".`
  "GB", "G\u{ad}B"    => `When name is "GB", set name to "G\u{00ad}B".`
  "Zoe\u{308}", "Zoë" => `When name is "Zoe\u{0308}", set name to "Zoë".`
}

test "the blank braille pattern is spelled out" {
  history = changed(5, "country=GB\u{2800}", "country=GB") + approved(5, "country=GB")
  expect rules_from(history) == [`When country is "GB\u{2800}", set country to "GB".`]
}

test "an accent that's removed is spelled out" {
  names = ["Rene", "Jose", "Andre", "Chloe", "Zoe"]
  history = names.flat_map(name => changed(1, "name={name}\u{301}", "name={name}"))
  expect rules_from(history) == [`Always remove "\u{0301}" from name.`]
}

// What a screen shows of a text. Some characters draw nothing, any space looks like any other, and
// an accent looks the same whether or not it's joined to its letter.
fn as_seen(text: Str) -> Text {
  var seen = ""
  for c in text.chars {
    if unicode.is_default_ignorable(c) or unicode.category(c) is :format | :control { continue }
    seen.push_char(if c.is_space() { ' ' } else { c })
  }

  unicode.nfc(seen)
}

// Returns how the text looks in each place where text from a record is printed.
fn appearances(text: Str) -> List<Text> {
  conditions: List<fixrules.Condition> = [
    fixrules.Condition { field: text, test: :filled },
    fixrules.Condition { field: "a", test: :equals(text) },
    fixrules.Condition { field: "a", test: :same_as(text) },
    fixrules.Condition { field: "a", test: :has_word(text) },
    fixrules.Condition { field: "a", test: :starts_with(text) },
    fixrules.Condition { field: "a", test: :contains(text) },
  ]

  actions: List<fixrules.Action> = [
    :replace("a", text),
    :replace(text, "a"),
    :clear(text),
    :swap("a", text),
    :swap(text, "a"),
    :rework(text, Rework { first: :upper_case }),
    :fill("a", text),
    :fill(text, "a"),
  ]

  printed = conditions.map(condition => condition.text())
    + actions.map(action => Rule { when: [], action }.text())
    + [Tally { mistakes: [text] }.text()]

  printed.map(line => as_seen(line))
}

// These are letters, and the ways in which two texts can differ without it showing.
table Piece        | written: Str {
  letter           | "e"
  joined_accent    | "é"
  loose_accent     | "\u{301}"
  dot_below        | "\u{323}"
  space            | " "
  no_break_space   | "\u{a0}"
  zero_width_space | "\u{200b}"
  soft_hyphen      | "\u{ad}"
  selector         | "\u{fe0f}"
  an_escape        | `\u{200b}`
}

test "different texts never look the same, wherever they're printed" {
  var texts: List<Text> = [""]
  for _ in 0..3 {
    texts = [Text("")] + texts.flat_map(text => Piece.all.map(piece => text + piece.written))
  }

  var text_by_look = Map<(Int, Text), Text>()
  for text in texts {
    for place, look in appearances(text) {
      expect text_by_look.get_or_insert((place, look), text) == text
    }
  }
}

test "every character can be told from every other, and from none" {
  var code_by_look = Map<Text, Int>()
  code_by_look[as_seen(fixrules.Action.replace("a", "x").text())] = -1
  for code in 0..0x110000 {
    c = Char.of(u32(code)) else continue
    if unicode.category(c) is :unassigned | :private_use { continue }
    look = as_seen(fixrules.Action.replace("a", "x{c}").text())
    expect code_by_look.get_or_insert(look, code) == code
  }
}

test "ordinary writing is printed as it is" {
  name = each("Zoë Ltd", "Ελλάδα", "東京", "서울", "हिन्दी", "กรุงเทพ", "القاهرة", "€5 ± 1", "🙂")
  expect rule_for("x", name) == "When name is \"x\", set name to \"{name}\"."
}
