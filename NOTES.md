# Notes

## Open questions
- **Can a rule pass the test for luck by adding a condition that leaves out no record?** Not here: it's the same rule as the shorter one, and has to pass as that. By the test alone, `amount starts with "16" and amount starts with "167"` passes whenever each half is accurate by luck, and a 9-in-10 habit then gives 10 to 40 rules from 10,000 reviews, where five is the most that's wanted.
- **When the minimum accuracy is a half or less, does a shorter rule that's right only half of the time meet it?** Not here, just as no proposal could. So the condition needs its chi-square. The alternative is that a minimum of 0 turns the test off.

## What must always hold
1. Every rule that I'm shown meets my minimum support and accuracy, at its place in the list.
2. The counts are exactly what I'd get by running the list, in order, over the reviews.
3. A record that nobody reviewed is never evidence, for a rule or against one.
4. The reviews that I held aside have no effect on which rules I get, on their order, or on which are fallbacks.
5. Changing a record that a reviewer approved always counts as a mistake.
6. No proposal makes more work than it saves on the reviews that it was learned from.
7. Applying rules leaves alone every field that they don't name.
8. Every fallback that I'm shown is marked, with exactly the counts that it has alone, and nothing else is marked.
9. Unless I turn the test off, every proposal passes the test for luck, or is exempt.

## Other rules
The owner has settled these:
- The minimums don't apply to the held-aside reviews. A rule that does badly on them is still proposed, with its bad counts beside it.
- Support is the records that a rule gets right, and not all those that it changes.
- A rule doesn't see what earlier rules wrote. Conditions read the record as it arrived, and the first rule to change a field keeps it.
- A replacement is of a whole value. Changing "St" to "Street" inside many different addresses isn't learned.
- Every pair of fields is compared, though that takes minutes for a survey with 200 fields.
- Letters from different alphabets that look alike aren't marked, so a Cyrillic "А" and a Latin "A" read the same in a rule.

The rest are:
- A review made exactly at the cutoff is held aside.
- A "corrected" record that ends as it began counts as approved.
- Each entry is one piece of evidence. Ids are only labels, so an entry that's given twice counts twice.
- A rule's worth is its successes less its mistakes, doubled for a swap, and divided by its number of conditions. Of the rules for one action, the one that's worth most is taken. The list is built greedily from those, so it may not be the best possible list, or be strictly in order of worth.
- A plain replacement of one known value, such as `When country is "UK", set country to "GB"`, is taken before any broader rule for the same action, if it meets the minimums. It still has to wait for any narrower rule that would put its mistakes right.
- A rule puts right another's mistake if it's a success on that record and they change a field in common.
- When a rule has to wait for narrower ones, they're added until none is left, and then it competes again. Their actions are taken in the usual order. If such an action has a better rule than the narrower one, that still comes first, unless it's waiting too.
- When rules are compared, by worth or in a tie, a fallback counts as having one more condition, and never as a plain replacement. That doesn't count towards `max_conditions`.
- Between rules of equal worth, the order of preference is fewer conditions, fewer mistakes, no exception, conditions on the changed field, and exact values over patterns. That holds between different actions too.
- Of the conditions on one field that fit the same reviews, the one that's used is the first of: an exact value, the same as another field, a word, a prefix, a mark, all digits, some or no digits, and not blank. Of two words or two prefixes, it's the longer.
- An exception has to prevent at least `min_support` mistakes, so that a few approved records can't be explained away by a coincidence.
- Every proposal has at least one condition. None asks about a field that's blank in all of the earlier reviews, before and after editing.
- The order of the entries, and of a record's fields, has no effect on the rules.
- Words are separated by ASCII characters other than letters and digits. Digits and punctuation marks are ASCII too.
- A printed rule spells out any character that can't be seen, as in `"GB\u{200b}"`, and any accent that could have been joined to its letter and wasn't, as in `"Zoe\u{0308}"`.
