# fixrules
Clerks make the same corrections every week, and nobody writes them down. This Stet package reads records as they were before and after review, and proposes rules that would make those corrections. The records that reviewers approved unchanged are evidence against a rule, and later reviews are held aside to show how it holds up. You get an ordered list of readable rules, each with its successes, its mistakes and the edits that it would have saved.

It's proved that those counts are exact. It's only tested that the search finds good rules. [What's proved, and what's only tested](#whats-proved-and-whats-only-tested) has the details.

## Learning rules
Add the package to your project with `stet add PATH/TO/THIS/FOLDER local/fixrules`. It uses no files, network or clock.

Then give `learn` your history, which has an entry for each record, and a cutoff. It learns from the *earlier* reviews, which are those made before the cutoff, and holds aside those made at it or later. Save this program as src/main.stet, and run it with `stet run src/main.stet`.

```stet
import local/fixrules { Entry, Record, Settings, Status }

fn address(country: Str) -> Record { Map.of_pairs([(Text("country"), Text(country))]) }

fn entry(id: Str, country: Str, take status: Status) -> Entry {
  Entry { id, record: address(country), status }
}

fn day(number: Int) -> Moment { Moment.epoch() + 24h * number }

fn main() {
  history = [
    entry("a", "UK", :corrected(day(1), address("GB"))),
    entry("b", "FR", :approved(day(2))),
    entry("c", "UK", :corrected(day(3), address("GB"))),
    entry("d", "UK", :unreviewed),
    entry("e", "UK", :corrected(day(8), address("GB"))),
    entry("f", "UK", :approved(day(9))),
  ]

  // Reviews from day 7 on are held aside.
  report = fixrules.learn(history, day(7), Settings { min_support: 2, min_accuracy: 0.9 })
  Console.print("{report}")

  // Adopt only the rules that make no mistake and lose no value. Dropping a rule can change what
  // the others do, so measure again each time that you drop one.
  var adopted = report.rules()
  loop {
    tallies = fixrules.measure(adopted, history).tallies
    harmful = tallies.find_where(tally => tally.mistakes.size > 0 or tally.losses.size > 0)
    _ = adopted.remove(harmful else break)
  }

  Console.print("UK becomes {fixrules.apply(adopted, address("UK"))["country"]}")
}
```
It prints this:
```text
1. When country is "UK", set country to "GB".
   Earlier:    2 right, 0 wrong, saves 2 edits
   Held aside: 1 right, 1 wrong (f; 1 approved as is), saves 0 edits

Earlier:    3 reviews, edits go from 2 to 0, 2 of 2 corrected records finished, 0 of 1 approved records changed
Held aside: 2 reviews, edits go from 1 to 1, 1 of 1 corrected records finished, 1 of 1 approved records changed
Not used:   1 unreviewed record
UK becomes UK
```
The rule is wrong on a held-aside review, so this program doesn't adopt it. That choice is always yours. The minimums apply only to the earlier reviews, and a rule that does badly on the others is still proposed, with its bad counts beside it.

demo/main.stet is a larger example. You can run it from this folder with `stet build demo/main.stet -o tmp/demo && tmp/demo`.

The package has four calls.

| Call | What it does |
|-|-|
| `learn(history, cutoff, settings)` | Proposes rules from the reviews before the cutoff, and measures them on both sides of it. |
| `cutoff_for_latest(history, 0.2)` | Finds the cutoff that holds aside the latest 20% of reviews. Those made at the same moment stay together, so it may hold more, or even all of them. It's none if there are no reviews. |
| `apply(rules, record)` | Returns the record as the rules leave it. `report.rules()` is the whole list. |
| `measure(rules, history)` | Counts what any list does on all of a history's reviews. Dropping or moving a rule can change the counts of those after it, and the losses of any, so measure the list that you adopt. |

A `Record` is a `Map<Text, Text>`, in which a missing field is the same as an empty one. So give `:corrected` the whole record, and not just the fields that changed. Leave out fields such as "edited by", which would make every review a correction. Rules can be saved with `json.encode`. Read them back with `json.decode_strict`, since `json.decode` would skip a misspelled `unless`.

`Settings` says what you ask of a rule. The first two are called the *minimums*.

| Setting | Default | Meaning |
|-|-|-|
| `min_support` | 5 | The fewest successes that a rule may have. |
| `min_accuracy` | 0.95 | The least share of a rule's changes that are successes. However low it's set, a rule has to be right more often than wrong. |
| `max_conditions` | 2 | The most conditions in a rule, counting its exception. |
| `tests_for_luck` | true | Whether a rule has to pass the test for luck, below. |
| `turned_down` | `[]` | The rules that you don't want to be shown again. |

## Rules and their counts
A rule replaces a field's whole value, clears it, swaps two fields, reworks a value or fills in a blank. Its conditions ask whether a field is some value, is blank or isn't, is the same as another field, has a word, starts with up to four characters, contains a punctuation mark or a space, or has some, only or no digits. It may have one exception, as in `When country is "UK", set country to "GB", unless source is "customs".` Text is compared exactly, and numbers are just text.

Rules run in order. Each reads the record as it arrived, and is skipped if it would change nothing, or if an earlier rule has changed one of its fields.

Each proposal has a `Tally` of the earlier reviews, and another of those held aside.

| A `Tally` has | Which is |
|-|-|
| `successes` | The ids of the records where all that the rule wrote is what the reviewer left there. |
| `mistakes` | The ids of the other records that it changed. |
| `overreaches` | The ids of those mistakes that were on records approved unchanged. |
| `edits_saved` | The fields that it put right, less the right ones that it made wrong. |
| `losses` | The ids of the reviews in which it loses a value, as described below, each once. They're among its successes and mistakes. |

## Reworks and fills
These make the fixes in which every value differs. The first seven are **reworks**, and the last is a **fill**.

| | As printed | In code | What it does |
|-|-|-|-|
| 1 | `tidy the spaces in contact` | `:tidy_spaces` | Drops ordinary spaces at both ends, and shortens each other run to one. |
| 2 | `remove "-" from phone` | `:remove('-')` | Drops every occurrence of one character, which isn't an ASCII letter or digit. |
| 3 | `keep only the digits in phone` | `:keep_digits` | Keeps 0 to 9. |
| 4 | `make postcode upper case` | `:upper_case` | Changes case by Unicode, one character for one, so "é" becomes "É" and "ß" stays. |
| 5 | `make email lower case` | `:lower_case` | Does the same the other way. |
| 6 | `capitalize the words in contact` | `:capitalize` | Makes each word's first character upper case, and its others lower. |
| 7 | `replace the word "St" with "Street" in street` | `:replace_word("St", "Street")` | Changes every occurrence of one whole word to another word. |
| 8 | `fill in ship_to from street` | `:fill("ship_to", "street")` | Copies street as it arrived, only where ship_to is blank. |

Any two reworks of one field may be **joined** by `and then`, and are then one action. They run in the order above. Two removals, or two word replacements, run in the code-point order of what they take out. A rework's action is written `:rework("postcode", Rework { first: :tidy_spaces, then: :upper_case })`, where `then` is optional. Halves that are out of order panic in code, and don't load from JSON.

A rework or a fill is skipped if it would change nothing or leave the field blank, and a later rule may then have that field. Its rule may have no condition, and then begins `Always`. To be proposed, it needs two more things, counted on the earlier reviews at its place in the list:
- **Variety.** Its successes leave at least `min_support` different values in the field, and at least two.
- **Joining.** If it's joined, at least `min_support` of its successes are ones that neither half would get alone.

## Narrow rules and fallbacks
A rule doesn't take a place in the list while another acceptable rule, which changes fewer records there, would put right at least `min_support` of its mistakes. It has to *wait*, and the narrower rule goes first.

A rule is a **fallback** if it makes at least `min_support` more mistakes alone, as the only rule, than at its place in the list. Its proposal's `fallback` has its `successes` and `mistakes` alone, on the earlier reviews, and is none for any other proposal. The report gives it one more line:
```text
3. When account is blank, set account to "99".
   Earlier:    60 right, 0 wrong, saves 60 edits
   Held aside: 0 right, 0 wrong, saves 0 edits
   Fallback:   60 right, 40 wrong without the rules above
```

## Lost values
A rule can make no mistakes and still destroy data. Say that clerks move an address from notes to email, and the list only clears notes. A rule **loses** a value in a review if all of these are so:
- It changes a field that wasn't blank, at its place in the list.
- The reviewer changed another field to exactly the value that this one arrived with.
- Once the whole list has run, no field has exactly that value.

Such a rule is still proposed, with its usual counts. It gets a last line, after any `Fallback` line:
```text
1. When notes has the word "org", clear notes.
   Earlier:    20 right, 0 wrong, saves 20 edits
   Held aside: 5 right, 0 wrong, saves 5 edits
   Loses:      a value that reviewers moved, in 20 earlier and 5 held-aside reviews
```

## The test for luck
The search tries a great many rules, so some meet the minimums by chance. Without this test, a fix that clerks make 9 times in 10 gives some 500 rules from 10,000 reviews. With it, that's usually none, unless another field goes with the fix, as Limits describes.

Each of a rule's conditions, and its exception, is compared with the shorter rule that lacks it, even if that has no conditions left. Both rules are counted alone, on the earlier reviews.
- The condition passes if the shorter rule meets the minimum accuracy.
- Otherwise the rule has to be more accurate than the shorter one, and clearly so. Take the successes and mistakes in the records that it changes, and in the further ones that the shorter rule changes. Pearson's chi-square for that table, uncorrected, has to be at least the base-2 logarithm of the number of earlier reviews, rounded down.

A rule is acceptable only if all of them pass. One with no exception, whose only condition is an exact value of a field that it changes, blank included, is exempt. A rule that fails can't pass by gaining a condition that leaves out no record, since it's then the same rule as the shorter one.

## Turning a rule down
If you don't want to be shown a rule again, put it in `turned_down`. It's an ordinary rule, so you can take it from an old report, read it back from JSON or write it yourself. This program saves the first rule that it's shown, and then learns again without it.

```stet
import json
import local/fixrules { Entry, Record, Rule, Settings }

// Clerks made this correction five times.
fn fixes(field: Str, before: Str, after: Str) -> List<Entry> {
  record: Record = Map.of_pairs([(Text(field), Text(before))])
  fixed: Record = Map.of_pairs([(Text(field), Text(after))])
  List.filled(5, Entry { id: field, record, status: :corrected(Moment.epoch(), fixed) })
}

fn main() {
  history = fixes("country", "UK", "GB") + fixes("phone", "N/A", "")
  cutoff = Moment.epoch() + 24h

  unwanted = fixrules.learn(history, cutoff).proposals[0].rule
  Console.print("Turning down: {unwanted}")
  saved = json.encode([unwanted])

  turned_down = json.decode_strict<List<Rule>>(saved)
  Console.print("{fixrules.learn(history, cutoff, Settings { turned_down })}")
}
```
It prints this:
```text
Turning down: When phone is "N/A", clear phone.
1. When country is "UK", set country to "GB".
   Earlier:    5 right, 0 wrong, saves 5 edits
   Held aside: 0 right, 0 wrong, saves 0 edits

Earlier:    10 reviews, edits go from 10 to 5, 5 of 10 corrected records finished, 0 of 0 approved records changed
Held aside: 0 reviews, edits go from 0 to 0, 0 of 0 corrected records finished, 0 of 0 approved records changed
Not used:   0 unreviewed records
Left out:   1 rule that was turned down
```
A proposal is left out if it has the same action, conditions and exception as a rule that you've turned down. The order of the conditions doesn't matter, and nor does that of a swap's two fields. But `a is the same as b` and `b is the same as a` are different conditions, and either may be proposed, so **turn down both forms** of such a rule.

Nothing is proposed in a left-out rule's place, and the other rules keep their order. That order is settled before any rule is left out, so a broad rule may stay when you turn the narrower one down. `report.left_out` counts the proposals that matched, and the `Left out` line is printed if there are any.

The counts, the totals and the fallback marks are those of the list that you're shown. A left-out rule's records pass to the rules after it, which may get them wrong. **If a later rule then misses your minimums, it's left out too,** as is one that no longer has the variety or the joining that it needs. That's usually a fallback. `report.also_out` counts such rules, unless they matched your list too. If there are any, the report ends with a line like this:
```text
Also out:   1 rule that relied on a turned-down one
```

## Limits
A rule can do harm in these ways:
- Only a whole value that's moved exactly is noticed as lost. If clerks move part of a value, or retype it as they move it, a rule may erase it with no warning. And a coincidence can look like a move, as when clerks untick one box and tick another.
- A fallback is a guess about records unlike any seen. It will put a new supplier wherever the leftover ones went, and if you drop a rule above it, that rule's records too.
- Capitalizing can spoil a name. It turns "o'brien's cafe" into "O'Brien'S Cafe", and "ΝΙΚΟΣ" into "Νικοσ", with the wrong last letter. An en dash doesn't start a word, so "jean–luc" becomes "Jean–luc".
- A fill misses corrections to its source. If one rule makes the street "7 Mill Street", a fill still copies "7 Mill St".

You may be shown rules that you don't want:
- Some lucky rules still pass, and more do with each condition that you allow. The held-aside counts are how you spot them.
- A fix that's made 9 times in 10 can give dozens of lucky rules when another field goes with it, as a postcode does with a country. One history of 10,000 reviews gave 86. They're rules such as `When postcode starts with "SW3", set country to "GB"`.
- Where one field has three or more kinds of fault, some of its rules may have conditions that mean nothing, as in `When currency is "USD", tidy the spaces in street and then capitalize the words in street`. That's because a rework has to wait for any narrower one, however arbitrary its condition. Their counts are still exact.
- A turned-down rule can come back in broader words. Say that you turn down `When phone is "N/A", clear phone`. Once clerks also clear one "N/K", you may be shown `When phone has the word "N", clear phone`.
- Setting a field to "" isn't the same action as clearing it. Turning down `set phone to ""` leaves `clear phone` in the report.

Some real habits get no rule:
- A habit below the minimum accuracy shows only when you lower that. At the default, a fix that's made 9 times in 10 usually gets no rule.
- Some small real rules don't pass the test for luck. If clerks make a fix for all 30 of Acme's invoices, and for 58 of the other 70, Acme gets no rule.
- If values often have two of many abbreviations, the default settings find next to nothing, though clerks fix them every time. A rule that writes out one word counts as wrong wherever it leaves another. A lower `min_accuracy` finds rules, but takes longer.
- No rule mends three faults in a value. The first rule to change a field keeps it, so a second rule can't finish the job.

Three things aren't looked for, though they run if you write them yourself:
- The first is a joined action whose second half replaces the word that its first half wrote, and so only undoes or redoes it. If clerks change both "St" and "Str" to "Street", you get the two plain rules. You don't get one that turns "St" into "Str" and then "Str" into "Street", since no clerk wrote "Str".
- The second is a joined action that removes a character from outside ASCII. That's found only if the character is at the first or last difference, other than of case, between the values before and after, and is nowhere in the second.
- The last is a fill from a field that matches no more often than chance would, if over ten such fields could fill the same one and the test for luck is on. That keeps learning fast on a survey, but it may miss a small real fill.

## What's proved, and what's only tested
These are proved of the four calls above, for every call that returns:
- A condition matches just the records that it describes, for every kind of condition and any text.
- Each rule's successes, mistakes, overreaches and saved edits are exactly those of running the list in order, on the earlier and on the held-aside reviews, and in `measure`. Changing an approved record always counts as an overreach.
- A rule's `losses` has every review in which it loses a value, and no other, on both sides of the cutoff and in `measure`. Printing the `Loses` line from those is only tested.
- The totals for the whole list are exact too. The edits that its rules save add up to the edits that the list saves, and every approved record that a rule changes is counted.
- Every fallback is marked in its proposal, with exactly the counts that it has alone, and nothing else is marked.
- For a given cutoff, held-aside reviews have no effect on the rules, their order or those marks.
- Unreviewed records have no effect on what `learn` proposes, or on any of its counts but their own, which is exact.
- You're never shown a rule with the same action, conditions and exception as one that you've turned down. A similar rule can still be shown, even if it changes the same records.
- Turning rules down never brings in a rule, or reorders the rest. `left_out` is exactly the number of proposals that matched your list. If none did, the report is just as it would be with nothing turned down.
- The rules that you're shown, `left_out` and `also_out` add up to the rules that you'd get with nothing turned down.
- A rule that you haven't turned down is left out only if it's no longer good enough without the left-out rules above it. That means it misses your minimums, or what a rework or a fill needs for variety or joining.
- `apply` makes exactly the changes that the counts are based on, and no others.
- In `apply`, no rework or fill blanks a field, and no fill changes a field that has a value, or any field but its own.
- `cutoff_for_latest` gives the latest cutoff that holds aside at least the share that you ask for. A share of 0 holds none aside, unless a review is dated at the very last `Moment`, some 18,000 years from now.

This is checked on every call: each proposal meets your minimum support and accuracy on the earlier reviews, and saves more edits there than it adds. Each rework or fill has variety, and enough records need each joined one. It's proved that no report skips the check, and so that the whole list saves work on those reviews. If the search chose a rule that fails the check, `learn` would panic. If you had also turned down one of the proposals, it would leave the failing rule out instead.

It isn't proved that the search finds good rules, or any at all. Nor is it proved that a call ends, or never panics. These are only tested:
- What each rework makes of a text. The proofs show only that `apply` and the counts agree on it.
- With nothing turned down, no rule goes ahead of a narrower one that it should wait for. Otherwise the search takes the best rule for each action, and starts the list with the best of those. It stops only when no acceptable rule could be added at the end, apart from the three things under Limits. That's all compared with trying every rule on small histories. It adds one rule at a time, so it doesn't always make the best list.
- Unless you turn the test off, every proposal passes the test for luck, or is exempt. That's compared with a plain version of the test, on small histories.
- It offers every kind of condition, keeps to `max_conditions`, gives an exception the minimum support, and breaks ties as NOTES.md says.
- The order of entries and fields has no effect on the rules, and nor does whether a blank field is empty or missing.
- The default settings, the wording of rules and reports, and the JSON.

## Size
These times are rough, and are for a built program. With a dozen fields, 100,000 reviews usually take 2 to 7 seconds and about 400 MB, counting the history. A million take from half a minute to two minutes, and up to 5 GB. Allowing three conditions can double the time, and turning rules down adds little.

These shapes of history take much longer, or much more memory:

| If you have | Expect |
|-|-|
| A `min_support` of 1 or 2 | It's far slower, since nearly every edit gets a search and a rule. |
| Thousands of different field names | Memory grows with the reviews times the names. 20,000 reviews with 3,000 names take 1 GB. |
| Thousands of rules for a few actions | With 100,000 reviews, 3,000 rules for ten accounts take about 11 seconds, and twice as many of both take 40. With the test for luck off, thousands of lucky rules can do the same. |
| Hundreds of words that clerks replace, in a field that often has another fault too | With 100,000 reviews, 300 such words take from 25 seconds to two minutes. |
| Values that often have two of many abbreviations, and a lowered `min_accuracy` | With 100,000 reviews and a quarter of the words abbreviated, an accuracy of 0.7 takes 20 to 30 seconds. |
| Hundreds of fields that share a few values, as on a survey | Every pair of fields is compared. With 5,000 reviews, 100 fields take 10 seconds, and 200 take over two minutes. |
| Many tick boxes, and a fix that nothing predicts | With 5,000 reviews, 60 boxes take 2 seconds, 100 take 10, and 200 take over five minutes. With 100,000 reviews, 60 boxes take 45 seconds and 5 GB. With three conditions, even 30 boxes take over a minute for 5,000 reviews. |
| A low `min_accuracy`, which lets in hundreds of rules that wait for each other | If 50,000 invoices each carry 12 fields of their supplier's details, and 7 in 10 go to its usual account, learning takes 4 seconds at the default, a minute at 0.6 and four minutes at 0.5. |
