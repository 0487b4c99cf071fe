# fixrules
A Stet package that proposes correction rules from records that people have fixed by hand. The records that they approved unchanged are evidence against a rule, and later reviews are held aside to show how it holds up. You get an ordered list of readable rules, each with its successes, its mistakes and the edits that it would have saved.

## Using it
Add the package to your project with `stet add PATH/TO/THIS/FOLDER local/fixrules`. It uses no files, network or clock.

```stet
import local/fixrules { Entry, Record, Settings, Status }

fn address(country: Str) -> Record { Map.of_pairs([(Text("country"), Text(country))]) }

fn entry(id: Str, country: Str, take status: Status) -> Entry {
  Entry { id, record: address(country), status }
}

fn day(number: Int) -> Moment { Moment.epoch() + 24h * number }

fn main() {
  history = [
    entry("a", "UK", :corrected(day(1), address("GB"))),
    entry("b", "FR", :approved(day(2))),
    entry("c", "UK", :corrected(day(3), address("GB"))),
    entry("d", "UK", :unreviewed),
    entry("e", "UK", :corrected(day(8), address("GB"))),
    entry("f", "UK", :approved(day(9))),
  ]

  // Reviews from day 7 on are held aside.
  report = fixrules.learn(history, day(7), Settings { min_support: 2, min_accuracy: 0.9 })
  Console.print("{report}")

  // Bad held-aside counts and lost values never filter the list, so choose what to adopt. Dropping
  // a rule can change what the others do, so measure again each time that you drop one.
  var adopted = report.rules()
  loop {
    tallies = fixrules.measure(adopted, history).tallies
    harmful = tallies.find_where(tally => tally.mistakes.size > 0 or tally.losses.size > 0)
    _ = adopted.remove(harmful else break)
  }

  Console.print("UK becomes {fixrules.apply(adopted, address("UK"))["country"]}")
}
```
```text
1. When country is "UK", set country to "GB".
   Earlier:    2 right, 0 wrong, saves 2 edits
   Held aside: 1 right, 1 wrong (f; 1 approved as is), saves 0 edits

Earlier:    3 reviews, edits go from 2 to 0, 2 of 2 corrected records finished, 0 of 1 approved records changed
Held aside: 2 reviews, edits go from 1 to 1, 1 of 1 corrected records finished, 1 of 1 approved records changed
Not used:   1 unreviewed record
UK becomes UK
```
demo/main.stet is a larger example. To run it: `stet build demo/main.stet -o tmp/demo && tmp/demo`.

| Call | What it does |
|-|-|
| `learn(history, cutoff, settings)` | Proposes rules from the reviews before the cutoff, and measures them on both sides of it. |
| `cutoff_for_latest(history, 0.2)` | Finds the cutoff that holds aside the latest 20% of reviews. Those made at the same moment stay together, so it may hold more, or even all of them. It's none if there are no reviews. |
| `apply(rules, record)` | Returns the record as the rules leave it. `report.rules()` is the whole list. |
| `measure(rules, history)` | Counts what any list does on all of a history's reviews. Dropping or moving a rule can change the counts of those after it, and the losses of any, so measure the list that you adopt. |

A `Record` is a `Map<Text, Text>`, in which a missing field is the same as an empty one. So give `:corrected` the whole record, and not just the fields that changed. Leave out fields such as "edited by", which would make every review a correction. Rules can be saved with `json.encode`. Read them back with `json.decode_strict`, since `json.decode` would skip a misspelled `unless`.

| Setting | Default | Meaning |
|-|-|-|
| `min_support` | 5 | The fewest successes that a rule may have. |
| `min_accuracy` | 0.95 | The least share of a rule's changes that are successes. However low it's set, a rule has to be right more often than wrong. |
| `max_conditions` | 2 | The most conditions in a rule, counting its exception. |
| `tests_for_luck` | true | Whether a rule has to pass the test for luck, below. |
| `turned_down` | `[]` | The rules that you don't want to be shown again. |

## Turning a rule down
Put it in `turned_down`. It's an ordinary rule, so you can take it from an old report, read it back from JSON or write it yourself.
```stet
saved = json.encode([last_week.proposals[0].rule])
turned_down = json.decode_strict<List<fixrules.Rule>>(saved)
report = fixrules.learn(history, cutoff, Settings { turned_down })
```
A proposal is left out if it has the same action, conditions and exception as one of those. The order of the conditions doesn't matter, and nor does that of a swap's two fields. But `a is the same as b` and `b is the same as a` are different conditions, and either may be proposed, so **turn down both forms** of such a rule.

Nothing is proposed in a left-out rule's place, and the other rules keep their order. `report.left_out` counts the proposals that matched, and if there are any, the printed report says so:
```text
Left out:   1 rule that was turned down
```
The counts, the totals and the fallback marks are those of the list that you're shown. A left-out rule's records pass to the rules after it, which may get them wrong. **If a later rule then misses your minimums, it's left out too,** as is one that no longer has the variety or the joining described below. That's usually a fallback. `report.also_out` counts such rules, unless they matched your list too. If there are any, the report ends with a line like this:
```text
Also out:   1 rule that relied on a turned-down one
```

## Rules and their counts
A rule replaces a field's whole value, clears it, swaps two fields, reworks a value or fills in a blank. Its conditions ask whether a field is some value, is blank or isn't, is the same as another field, has a word, starts with up to four characters, contains a punctuation mark or a space, or has some, only or no digits. It may have one exception, as in `When country is "UK", set country to "GB", unless source is "customs".` Text is compared exactly, and numbers are just text.

Rules run in order. Each reads the record as it arrived, and is skipped if it would change nothing, or if an earlier rule has changed one of its fields.

A rule doesn't take a place in the list while another acceptable rule, which changes fewer records there, would put right at least `min_support` of its mistakes. The narrower rule goes first. The order is settled before any rule is left out, so a broad rule may stay when you turn the narrower one down.

A rule is a **fallback** if it makes at least `min_support` more mistakes alone, as the only rule, than at its place in the list. Its proposal's `fallback` has its `successes` and `mistakes` alone, on the earlier reviews, and is none for any other proposal. The report gives it one more line:
```text
3. When account is blank, set account to "99".
   Earlier:    60 right, 0 wrong, saves 60 edits
   Held aside: 0 right, 0 wrong, saves 0 edits
   Fallback:   60 right, 40 wrong without the rules above
```

A rule can make no mistakes and still destroy data. Say that clerks move an address from notes to email, and the list only clears notes. A rule **loses** a value in a review if all of these are so:
- It changes a field that wasn't blank, at its place in the list.
- The reviewer changed another field to exactly the value that this one arrived with.
- Once the whole list has run, no field has exactly that value.

Such a rule is still proposed, with its usual counts. It gets a last line, after any `Fallback` line:
```text
1. When notes has the word "org", clear notes.
   Earlier:    20 right, 0 wrong, saves 20 edits
   Held aside: 5 right, 0 wrong, saves 5 edits
   Loses:      a value that reviewers moved, in 20 earlier and 5 held-aside reviews
```

| A `Tally` has | Which is |
|-|-|
| `successes` | The ids of the records where all that the rule wrote is what the reviewer left there. |
| `mistakes` | The ids of the other records that it changed. |
| `overreaches` | The ids of those mistakes that were on records approved unchanged. |
| `edits_saved` | The fields that it put right, less the right ones that it made wrong. |
| `losses` | The ids of the reviews in which it loses a value, each once. They're among its successes and mistakes. |

## Reworks and fills
These make the fixes in which every value differs. The first seven are **reworks**, and the last is a **fill**.

| | As printed | In code | What it does |
|-|-|-|-|
| 1 | `tidy the spaces in contact` | `:tidy_spaces` | Drops ordinary spaces at both ends, and shortens each other run to one. |
| 2 | `remove "-" from phone` | `:remove('-')` | Drops every occurrence of one character, which isn't an ASCII letter or digit. |
| 3 | `keep only the digits in phone` | `:keep_digits` | Keeps 0 to 9. |
| 4 | `make postcode upper case` | `:upper_case` | Changes case by Unicode, one character for one, so "é" becomes "É" and "ß" stays. |
| 5 | `make email lower case` | `:lower_case` | Does the same the other way. |
| 6 | `capitalize the words in contact` | `:capitalize` | Makes each word's first character upper case, and its others lower. |
| 7 | `replace the word "St" with "Street" in street` | `:replace_word("St", "Street")` | Changes every occurrence of one whole word to another word. |
| 8 | `fill in ship_to from street` | `:fill("ship_to", "street")` | Copies street as it arrived, only where ship_to is blank. |

Any two reworks of one field may be **joined** by `and then`, and are then one action. They run in the order above. Two removals, or two word replacements, run in the code-point order of what they take out. A rework's action is written `:rework("postcode", Rework { first: :tidy_spaces, then: :upper_case })`, where `then` is optional. Halves that are out of order panic in code, and don't load from JSON.

A rework or a fill is skipped if it would change nothing or leave the field blank. Its rule may have no condition, and then begins `Always`. To be proposed, it needs two more things, counted on the earlier reviews at its place in the list:
- **Variety.** Its successes leave at least `min_support` different values in the field, and at least two.
- **Joining.** If it's joined, at least `min_support` of its successes are ones that neither half would get alone.

## The test for luck
The search tries a great many rules, so some meet the minimums by chance. Without this test, a fix that clerks make 9 times in 10 gives some 500 rules from 10,000 reviews. With it, that's usually none.

Each of a rule's conditions, and its exception, is compared with the shorter rule that lacks it, even if that has no conditions left. Both rules are counted alone, on the earlier reviews.
- The condition passes if the shorter rule meets the minimum accuracy.
- Otherwise the rule has to be more accurate than the shorter one, and clearly so. Take the successes and mistakes in the records that it changes, and in the further ones that the shorter rule changes. Pearson's chi-square for that table, uncorrected, has to be at least the base-2 logarithm of the number of earlier reviews, rounded down.

A rule is acceptable only if all of them pass. One with no exception, whose only condition is an exact value of a field that it changes, blank included, is exempt. A rule that fails can't pass by gaining a condition that leaves out no record.

## Limits
- Only a whole value that's moved exactly is noticed as lost. If clerks move part of a value, or retype it as they move it, a rule may erase it with no warning. And a coincidence can look like a move, as when clerks untick one box and tick another.
- No rule mends three faults in a value. The first rule to change a field keeps it, so a second rule can't finish the job.
- A fill misses corrections to its source. If one rule makes the street "7 Mill Street", a fill still copies "7 Mill St".
- Where one field has three or more kinds of fault, some of its rules may have conditions that mean nothing, since each pair has to wait for any narrower one. Their counts are still exact.
- Three things aren't looked for. One is a pair whose second half replaces the word that its first half wrote. One is a pair that removes a character from outside ASCII, unless that's at the first or last difference, other than of case, between the values before and after, and is nowhere in the second. The last is a fill from a field that matches no more often than chance would, if over ten such fields could fill the same one and the test for luck is on.
- Some lucky rules still pass, and more do with each condition that you allow. The held-aside counts are how you spot them.
- Some small real rules don't pass. If clerks make a fix for all 30 of Acme's invoices, and for 58 of the other 70, Acme gets no rule.
- A fallback is a guess about records unlike any seen. It will put a new supplier wherever the leftover ones went, and if you drop a rule above it, that rule's records too.
- A habit below the minimum accuracy shows only when you lower that. At the default, a fix that's made 9 times in 10 usually gets no rule.

## What's proved, and what isn't
These are proved of the four calls above, for every call that returns:
- A condition matches just the records that it describes, for every kind of condition and any text.
- Each rule's successes, mistakes, overreaches and saved edits are exactly those of running the list in order, on the earlier and on the held-aside reviews, and in `measure`. Changing an approved record always counts as an overreach.
- A rule's `losses` has every review in which it loses a value, and no other, on both sides of the cutoff and in `measure`. Printing the `Loses` line from those is only tested.
- The totals for the whole list are exact too. The edits that its rules save add up to the edits that the list saves, and every approved record that a rule changes is counted.
- Every fallback is marked in its proposal, with exactly the counts that it has alone, and nothing else is marked.
- For a given cutoff, held-aside reviews have no effect on the rules, their order or those marks.
- Unreviewed records have no effect on what `learn` proposes, or on any of its counts but their own, which is exact.
- You're never shown a rule with the same action, conditions and exception as one that you've turned down. A similar rule can still be shown, even if it changes the same records.
- Turning rules down never brings in a rule, or reorders the rest. `left_out` is exactly the number of proposals that matched your list. If none did, the report is just as it would be with nothing turned down.
- The rules that you're shown, `left_out` and `also_out` add up to the rules that you'd get with nothing turned down.
- A rule that you haven't turned down is left out only if it's no longer good enough without the left-out rules above it. That means it misses your minimums, or what a rework or a fill needs for variety or joining.
- `apply` makes exactly the changes that the counts are based on, and no others.
- In `apply`, no rework or fill blanks a field, and no fill changes a field that has a value, or any field but its own.
- `cutoff_for_latest` gives the latest cutoff that holds aside at least the share that you ask for. A share of 0 holds none aside, unless a review is dated at the very last `Moment`, some 18,000 years from now.

This is checked on every call: each proposal meets your minimum support and accuracy on the earlier reviews, and saves more edits there than it adds. Each rework or fill has variety, and enough records need each joined one. It's proved that no report skips the check, and so that the whole list saves work on those reviews. If the search chose a rule that fails the check, `learn` would panic. If you had also turned down one of the proposals, it would leave the failing rule out instead.

It isn't proved that the search finds good rules, or any at all. Nor is it proved that a call ends, or never panics. These are only tested:
- What each rework makes of a text. The proofs show only that `apply` and the counts agree on it.
- With nothing turned down, no rule goes ahead of a narrower one that it should wait for. Otherwise the search takes the best rule for each action, and starts the list with the best of those. It stops only when no acceptable rule could be added at the end, apart from the three things under Limits. That's all compared with trying every rule on small histories. It adds one rule at a time, so it doesn't always make the best list.
- Unless you turn the test off, every proposal passes the test for luck, or is exempt. That's compared with a plain version of the test, on small histories.
- It offers every kind of condition, keeps to `max_conditions`, gives an exception the minimum support, and breaks ties as NOTES.md says.
- The order of entries and fields has no effect on the rules, and nor does whether a blank field is empty or missing.
- The default settings, the wording of rules and reports, and the JSON.

## Size
With 12 fields and 103 rules to find, bench/main.stet learns from 100,000 reviews in about 2 seconds, or 4 with three conditions, and uses 400 MB with its history. A million take about a minute and 4 GB. A `min_support` of 1 or 2 is far slower, since nearly every edit then gets a search and a rule. Memory grows with the reviews times the number of different field names, to 1 GB for 20,000 reviews with 3,000 names.

With stray spaces, lower case, 20 abbreviations and a fill to find, 100,000 reviews take about 5 seconds, and a million take 40 and 5 GB.

If a value can have two of 20 abbreviations, each pair makes mistakes that another would put right. With 15 words in 100 abbreviated and a `min_accuracy` of 0.8, 100,000 reviews take about 7 seconds. With 25 in 100 and an accuracy of 0.7, they take 20 to 30. A million reviews, with 4 in 100 and the default settings, take about 25.

A form with 60 tick boxes, and a fix that nothing predicts, takes about 2 seconds for 5,000 reviews.

Turning rules down adds little. With 100,000 reviews and 2,000 rules, learning takes about 6 seconds, whether you turn down none, half of them, or one that nearly all the others rely on.

These take much longer:
- Hundreds of words that clerks replace, in a field that often has another fault too, since each makes a pair to search. With 100,000 reviews, 300 such words and a stray space in half of the values, that's from 25 seconds to two minutes.
- Thousands of rules for a few actions. With 100,000 reviews, 3,000 rules that put suppliers in ten accounts take about 11 seconds, and twice as many of both take 40. With the test for luck off, thousands of lucky rules can do the same.
- Hundreds of fields that share a few values, as on a survey, since any two may be the same. With 5,000 reviews and some fixes that nothing predicts, 100 such fields take 10 seconds, and 200 take over two minutes.
- More tick boxes, or more reviews of them. With 5,000 reviews, 100 boxes take 10 seconds, and 200 take over five minutes. With 100,000 reviews, 60 boxes take 45 seconds and 5 GB. With three conditions, even 30 boxes take over a minute for 5,000 reviews.
- A low `min_accuracy`, if it lets in hundreds of rules that wait for each other. Say that 50,000 invoices each carry 12 fields of their supplier's details, and clerks use the supplier's usual account about 7 times in 10. That takes 4 seconds at the default, a minute at 0.6 and four minutes at 0.5.
