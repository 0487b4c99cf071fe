# Reviews

## 2027-01-09, at 1decdb3
I found one bug, of speed. I found no wrong count, and no panic.

### Bug: a form with 60 tick boxes takes three minutes for 5,000 reviews
- **Input.** Default settings, and 5,000 earlier reviews. Each record has the fields `box0` to `box59`, each "Y" one time in ten at random, and otherwise "N". In nine reviews of ten, at random, the clerk sets a blank `terms` to "30". The others are approved.
- **Right answer.** No rule, or a lucky one or two, within seconds. README.md's Size section warns only of "hundreds of fields that share a few values", and gives 10 seconds for 100 of them with 5,000 reviews and fixes that nothing predicts. NOTES.md accepts minutes for 200 fields. A survey like README.md's, with 100 fields, took 23 seconds on this machine.
- **What it did.** The rules are reasonable, but `learn` took this long:

  | Boxes | Reviews | Time |
  |-|-|-|
  | 20 | 5,000 | 3 s |
  | 40 | 5,000 | 25 s |
  | 40 | 20,000 | 95 s |
  | 60 | 5,000 | 194 s |
  | 100 | 5,000 | 13 minutes |

  With "" in place of "N", 40 boxes and 5,000 reviews take 0.4 s. An invoice with 40 columns that are "0.00" nine times in ten, beside seven ordinary fields, takes 94 s for 5,000 reviews.

### For the owner to decide
README.md or NOTES.md allows each of these, but they could hurt a user.
1. **Turning down one rule can hide others, and the report doesn't say so.** Clerks put 20 of Acme's invoices in account "1", 20 of Birch's in "2", and 60 from one-off suppliers in "99". With Acme's rule turned down, `When account is blank, set account to "99"` goes too. The saved edits fall from 100 to 20, and the report says only `Left out:   1 rule that was turned down`. The ticket says that the other rules stay. This is NOTES.md's first question.
2. **One new review can bring a turned-down rule back, in broader words.** Clerks clear a phone of "N/A" 10 times, and approve 10 of "0113". I turn down `When phone is "N/A", clear phone.` Next week they also clear one "N/K", and I'm shown `When phone has the word "N", clear phone.` It isn't the same rule by the ticket's definition, but the ticket is about learning afresh each week.
3. **A rule that I write myself can fail to match, with no warning.** Turning down `When b is the same as a, clear c` leaves `When a is the same as b, clear c` in the report, which is NOTES.md's second question. Turning down `set phone to ""` likewise leaves `clear phone`.
4. **Turning down a narrow rule can make a broad one look safer.** Clerks change "UK" to "XI" in 5 Belfast records, and to "GB" in 200 others. With the Belfast rule turned down, `When country is "UK", set country to "GB"` stays and loses its fallback mark. Its 5 new mistakes are shown.
5. **A fix that's made 9 times in 10 can still give dozens of lucky rules,** where README.md says "usually none". Of 10,000 records, 3 in 10 have the country "UK", and clerks change 9 in 10 of those to "GB". That gives no rule. But add a postcode, British for those records and five digits for the rest, and three runs gave 57 to 75 rules such as `When postcode starts with "SW3", set country to "GB"`. The real rule isn't among them.

### What I tried
All of it went through a built caller, which isn't committed.
- 12,000 generated histories, with odd text, blank field names, many ties, swaps, fills and pairs, under varied settings. The counts matched a separate replay. Shuffling the entries and fields changed nothing, and `left_out` was right when some of the proposals were turned down.
- On 10,000 of those, a separate brute-force search, of rules with up to two conditions, found none that could be added at the end. It left out a few kinds, mainly those under README.md's Limits.
- Empty histories, the largest settings, invisible characters, values of over a megabyte, shares of 0 and 1, a saved rule with no `when`, a swap of a field with itself, and both of README.md's samples.
- About 20 lifelike histories of 20,000 or 100,000 reviews, with dates, phones, addresses, bank lines and free text. Apart from the bug, the slowest took 64 s, for 100,000 texts of 60 words that clerks put in 500 queues.
- Each thing that README.md calls proved, against its claims. They all hold, and I only made some of the wording plainer.
