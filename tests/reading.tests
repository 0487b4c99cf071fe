// People adopt rules by reading them, so what's printed has to show all that a rule says.

import fixrules { Entry, Record, Rework, Rule, Tally }
import unicode
import /src/helpers { changed, unchanged }
import ./clerks { rules_from }
import ./model
import ./offices { cutoff }

fn record_of(name: Str) -> Record { Map.of_pairs([(Text("name"), Text(name))]) }

// Returns the rule that's proposed when clerks keep making this one fix.
fn rule_for(before: Str, after: Str) -> Text {
  status: fixrules.Status = :corrected(model.moment_of(0), record_of(after))
  history = List.filled(5, Entry { id: "", record: record_of(before), status })
  fixrules.learn(history, cutoff).rules()[0].text()
}

test rule_for {
  "GB\u{200b}", "GB"  => `When name is "GB\u{200b}", set name to "GB".`
  "\u{feff}GB", "GB"  => `When name is "\u{feff}GB", set name to "GB".`
  "GB", "G\u{ad}B"    => `When name is "GB", set name to "G\u{00ad}B".`
  "Zoe\u{308}", "Zoë" => `When name is "Zoe\u{0308}", set name to "Zoë".`
}

test "the blank braille pattern is spelled out" {
  history = changed(5, "country=GB\u{2800}", "country=GB") + unchanged(5, "country=GB")
  expect rules_from(history) == [`When country is "GB\u{2800}", set country to "GB".`]
}

test "an accent that's removed is spelled out" {
  names = ["Rene", "Jose", "Andre", "Chloe", "Zoe"]
  history = names.flat_map(name => changed(1, "name={name}\u{301}", "name={name}"))
  expect rules_from(history) == [`Always remove "\u{0301}" from name.`]
}

// Unicode files these under letters, marks and symbols, but a font has no ink for them.
table Inkless           | drawn: Char {
  blank_braille         | '\u{2800}'
  object_replacement    | '\u{fffc}'
  full_blank_hieroglyph | '\u{13441}'
  half_blank_hieroglyph | '\u{13442}'
  khitan_filler         | '\u{16fe4}'
  null_notehead         | '\u{1d159}'
}

// What a screen shows of a text. Some characters draw nothing, any space looks like any other, and
// an accent looks the same whether or not it's joined to its letter.
fn as_seen(text: Str) -> Text {
  var seen = ""
  for c in text.chars {
    if unicode.is_default_ignorable(c) or unicode.category(c) is :format | :control { continue }
    is_gap = c.is_space() or Inkless.all.any(blank => blank.drawn == c)
    seen.push_char(if is_gap { ' ' } else { c })
  }

  unicode.nfc(seen)
}

// Returns how the text looks in each place where text from a record is printed.
fn appearances(text: Str) -> List<Text> {
  conditions: List<fixrules.Condition> = [
    fixrules.Condition { field: text, test: :filled },
    fixrules.Condition { field: "a", test: :equals(text) },
    fixrules.Condition { field: "a", test: :same_as(text) },
    fixrules.Condition { field: "a", test: :has_word(text) },
    fixrules.Condition { field: "a", test: :starts_with(text) },
    fixrules.Condition { field: "a", test: :contains(text) },
  ]

  actions: List<fixrules.Action> = [
    :replace("a", text),
    :replace(text, "a"),
    :clear(text),
    :swap("a", text),
    :swap(text, "a"),
    :rework(text, Rework { first: :upper_case }),
    :fill("a", text),
    :fill(text, "a"),
  ]

  printed = conditions.map(condition => condition.text())
    + actions.map(action => Rule { when: [], action }.text())
    + [Tally { mistakes: [text] }.text()]

  printed.map(line => as_seen(line))
}

// These are letters, and the ways in which two texts can differ without it showing.
table Piece        | written: Str {
  letter           | "e"
  joined_accent    | "é"
  loose_accent     | "\u{301}"
  dot_below        | "\u{323}"
  space            | " "
  no_break_space   | "\u{a0}"
  blank_braille    | "\u{2800}"
  zero_width_space | "\u{200b}"
  soft_hyphen      | "\u{ad}"
  selector         | "\u{fe0f}"
  an_escape        | `\u{200b}`
}

fn texts_of_up_to_three_pieces() -> List<Text> {
  var texts: List<Text> = [""]
  for _ in 0..3 {
    texts = [Text("")] + texts.flat_map(text => Piece.all.map(piece => text + piece.written))
  }

  texts
}

test "different texts never look the same, wherever they're printed" {
  var text_by_look = Map<(Int, Text), Text>()
  for text in texts_of_up_to_three_pieces() {
    for place, look in appearances(text) {
      expect text_by_look.get_or_insert((place, look), text) == text
    }
  }
}

test "every character can be told from every other, and from none" {
  var code_by_look = Map<Text, Int>()
  code_by_look[as_seen(fixrules.Action.replace("a", "x").text())] = -1
  for code in 0..0x110000 {
    c = Char.of(u32(code)) else continue
    if unicode.category(c) is :unassigned | :private_use { continue }
    look = as_seen(fixrules.Action.replace("a", "x{c}").text())
    expect code_by_look.get_or_insert(look, code) == code
  }
}

fn is_accent(c: Char) -> Bool { unicode.category(c).label.starts_with("M") }

// An accent is drawn on whatever comes before it. That mustn't be a quote or the end of an escape.
fn expect_no_stray_accent(line: Str) {
  // With two backslashes, it isn't an escape, and the brace is the record's own.
  chars = line.replace(`\\u{200b}`, "x").char_list()
  for at in 1..chars.size {
    expect not (is_accent(chars[at]) and chars[at - 1] is '"' | '}')
  }
}

test "an accent is only ever drawn on the record's own text, wherever it's printed" {
  for text in texts_of_up_to_three_pieces() {
    for look in appearances(text) { expect_no_stray_accent(look) }
  }
}

test "no character that's removed is drawn on the opening quote" {
  for code in 128..0x110000 {
    c = Char.of(u32(code)) else continue
    if unicode.category(c) is :unassigned | :private_use { continue }
    expect_no_stray_accent(fixrules.Action.rework("a", Rework { first: :remove(c) }).text())
  }
}

test "ordinary writing is printed as it is" {
  name = each("Zoë Ltd", "Ελλάδα", "東京", "서울", "हिन्दी", "กรุงเทพ", "القاهرة", "€5 ± 1", "🙂")
  expect rule_for("x", name) == "When name is \"x\", set name to \"{name}\"."
}
