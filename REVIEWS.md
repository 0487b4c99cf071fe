# Reviews

## 2027-01-09, at 1decdb3
I found one bug, of speed. I found no wrong count, and no panic.

### Bug: a form with 60 tick boxes takes three minutes for 5,000 reviews
- **Input.** Default settings, and 5,000 earlier reviews. Each record has the fields `box0` to `box59`, each "Y" one time in ten at random, and otherwise "N". In nine reviews of ten, at random, the clerk sets a blank `terms` to "30". The others are approved.
- **Right answer.** No rule, or a lucky one or two, within seconds. README.md's Size section warns only of "hundreds of fields that share a few values", and gives 10 seconds for 100 of them with 5,000 reviews and fixes that nothing predicts. NOTES.md accepts minutes for 200 fields. A survey like README.md's, with 100 fields, took 23 seconds on this machine.
- **What it did.** The rules are reasonable, but `learn` took this long:

  | Boxes | Reviews | Time |
  |-|-|-|
  | 20 | 5,000 | 3 s |
  | 40 | 5,000 | 25 s |
  | 40 | 20,000 | 95 s |
  | 60 | 5,000 | 194 s |
  | 100 | 5,000 | 13 minutes |

  With "" in place of "N", 40 boxes and 5,000 reviews take 0.4 s. An invoice with 40 columns that are "0.00" nine times in ten, beside seven ordinary fields, takes 94 s for 5,000 reviews.

### For the owner to decide
README.md or NOTES.md allows each of these, but they could hurt a user.
1. **Turning down one rule can hide others, and the report doesn't say so.** Clerks put 20 of Acme's invoices in account "1", 20 of Birch's in "2", and 60 from one-off suppliers in "99". With Acme's rule turned down, `When account is blank, set account to "99"` goes too. The saved edits fall from 100 to 20, and the report says only `Left out:   1 rule that was turned down`. The ticket says that the other rules stay. This is NOTES.md's first question.
2. **One new review can bring a turned-down rule back, in broader words.** Clerks clear a phone of "N/A" 10 times, and approve 10 of "0113". I turn down `When phone is "N/A", clear phone.` Next week they also clear one "N/K", and I'm shown `When phone has the word "N", clear phone.` It isn't the same rule by the ticket's definition, but the ticket is about learning afresh each week.
3. **A rule that I write myself can fail to match, with no warning.** Turning down `When b is the same as a, clear c` leaves `When a is the same as b, clear c` in the report, which is NOTES.md's second question. Turning down `set phone to ""` likewise leaves `clear phone`.
4. **Turning down a narrow rule can make a broad one look safer.** Clerks change "UK" to "XI" in 5 Belfast records, and to "GB" in 200 others. With the Belfast rule turned down, `When country is "UK", set country to "GB"` stays and loses its fallback mark. Its 5 new mistakes are shown.
5. **A fix that's made 9 times in 10 can still give dozens of lucky rules,** where README.md says "usually none". Of 10,000 records, 3 in 10 have the country "UK", and clerks change 9 in 10 of those to "GB". That gives no rule. But add a postcode, British for those records and five digits for the rest, and three runs gave 57 to 75 rules such as `When postcode starts with "SW3", set country to "GB"`. The real rule isn't among them.

### What I tried
All of it went through a built caller, which isn't committed.
- 12,000 generated histories, with odd text, blank field names, many ties, swaps, fills and pairs, under varied settings. The counts matched a separate replay. Shuffling the entries and fields changed nothing, and `left_out` was right when some of the proposals were turned down.
- On 10,000 of those, a separate brute-force search, of rules with up to two conditions, found none that could be added at the end. It left out a few kinds, mainly those under README.md's Limits.
- Empty histories, the largest settings, invisible characters, values of over a megabyte, shares of 0 and 1, a saved rule with no `when`, a swap of a field with itself, and both of README.md's samples.
- About 20 lifelike histories of 20,000 or 100,000 reviews, with dates, phones, addresses, bank lines and free text. Apart from the bug, the slowest took 64 s, for 100,000 texts of 60 words that clerks put in 500 queues.
- Each thing that README.md calls proved, against its claims. They all hold, and I only made some of the wording plainer.

## 2027-01-09, at c2f2c11
This review looked where the one above didn't. I found two more bugs of speed and a small one of printing, and no panic. **The first point for the owner can lose data.**

In the timed histories, every review is before the cutoff, and settings that aren't named are the defaults. Each record also has a random name, amount and date, one of six cities and one of three sources. The times are `learn`'s, with up to four runs at once on four cores.

### Bug 1: twenty abbreviations take minutes, if a value can have two of them
- **Input.** The field `item` is a number below 1,000 and two words, each drawn from `Long0` to `Long19`, as in "412 Long3 Long17". Some of those words arrive abbreviated, at random, as in "412 Short3 Long17". Clerks always write them out, and change nothing else.
- **Right answer.** A list within seconds for 100,000 reviews, and about a minute for a million. README.md gives 5 and 40 seconds for a history with 20 abbreviations, and warns only of "hundreds of words" and "thousands of rules". With one word in each value, the fourth row below takes 1.3 s.
- **What it did.**

  | Words abbreviated | `min_accuracy` | Reviews | Rules | Time |
  |-|-|-|-|-|
  | 15% | 0.8 | 100,000 | 125 | 167 s |
  | 25% | 0.7 | 20,000 | 42 | 2 s |
  | 25% | 0.7 | 50,000 | 155 | 112 s |
  | 25% | 0.7 | 100,000 | about 250 | 5 to 6 minutes, on two seeds |
  | 4% | the default | 100,000 | 20 | 1.5 s |
  | 4% | the default | 1,000,000 | 67 | 8 minutes |

### Bug 2: a low `min_accuracy` takes minutes on invoices with a supplier's details
- **Input.** There are 50,000 invoices from 500 suppliers, whose number is 500 times the square of a random fraction. Twelve fields depend only on the supplier, as an address or a bank account would. Each is two made-up words and a number. Clerks put one of three accounts in a blank field: the supplier's own 6 times in 10, and otherwise any of the three at random.
- **Right answer.** A few hundred rules, within seconds. README.md tells me to lower the minimum to see such a habit, and its Size section doesn't say that this costs anything.
- **What it did.** At the default it takes 6 s. At 0.6 it takes 165 s for 248 rules, and at 0.5 it takes nearly 9 minutes for 444.

### Bug 3, a small one: two kinds of character aren't spelled out
NOTES.md says that a printed rule spells out any character that can't be seen, and any accent that could have been joined to its letter and wasn't.
- Clerks change a country of "GB" and U+2800, the blank braille pattern, to "GB" 5 times, and approve 5 of "GB". The rule should show `"GB\u{2800}"`. It has the character itself, and so reads as `When country is "GB ", set country to "GB".`
- Clerks drop a separate accent, U+0301, from the ends of Rene, Jose, Andre, Chloe and Zoe. The rule should be `Always remove "\u{0301}" from name.` It has the bare accent, which lands on the opening quote, so it seems to remove "".

### For the owner to decide
The counts in each of these are right by README.md's definitions.
1. **When clerks move a value, I can be offered just the half that erases it, with no mistakes shown.** README.md's Limits don't mention this, and the only sign is the total of records finished.
   - 20 records have the email "unknown" and notes like "u1@x.org". Clerks move the address to email, and clear the notes. They approve 20 with a real email and the notes "call first". The only rule is `When notes has the word "org", clear notes`, with 20 right and 0 wrong. It's right on 5 of 5 held-aside moves too. `apply` turns ("unknown", "ann@x.org") into ("unknown", ""), so the address is gone.
   - Clerks move 20 addresses up a line, from ("", "7 Mill Road", "Leeds") to ("7 Mill Road", "Leeds", ""), with five towns among them, and approve 20 that are right. I get `Always fill in line1 from line2` and `When line3 is text with no digit, clear line3`, each with 20 right and 0 wrong. `apply` gives ("7 Mill Road", "7 Mill Road", ""), so the town is gone.
2. **A fix that clerks make every time can get no rule.** In bug 1's history, with 25% abbreviated, 20,000 reviews and the default settings, the report is `No rule was found.` No value has more than two faults, but a rule that writes out one word counts as wrong wherever another is left. Lowering the accuracy finds rules, and leads to bug 1.
3. **`capitalize` can spoil a name.** "o'brien's cafe" becomes "O'Brien'S Cafe", and "ΝΙΚΟΣ" becomes "Νικοσ", with the wrong last letter. A no-break space or an en dash doesn't start a new word, so "jean–luc" becomes "Jean–luc".

### What I tried
All of it went through a built caller, which isn't committed.
- 6,645 generated histories of 60 to 400 reviews, with pairs of reworks, fills, swaps and careless clerks. They had up to three conditions, accuracies from 0.5 to 0.95, and the test for luck on and off. A separate brute-force model checked each of their 58,828 rules for the minimums, luck, variety, joining and its exception's support. It also looked for a narrower rule that should have gone first, and for one that could be added at the end, using a fixed list of 11 steps for reworks. It found nothing wrong.
- About 80 lifelike histories, with moved and shifted values, names the wrong way round, currency signs, dates, rounding, figures carried across 52 columns, 10,000 recoded products, and up to four conditions.
- 22 odd characters in printed rules, the case and space reworks on 14 odd texts, and learning to remove characters from outside ASCII.

I didn't go through what README.md calls proved again, as the issue said to skip that.
