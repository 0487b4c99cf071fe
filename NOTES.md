# Notes

## Open questions
- **Do the minimums apply to the held-aside reviews too?** Not here. Dropping a rule because it did badly on them would let them choose the rules. So such a rule is still proposed, with its bad counts beside it.
- **Is support the records that a rule changes, or those that it gets right?** Here it's those that it gets right, which is the stricter reading.
- **Does a rule see what earlier rules wrote?** Not here. Conditions read the record as it arrived, and the first rule to change a field keeps it. So turning down one proposal can't change those for other fields, unless a swap links them.
- **Is a replacement of a whole value, or of a part?** Here it's of a whole value. Changing "St" to "Street" inside many different addresses isn't learned.
- **Should rules that fit by chance be held back?** Here only the minimums stop them, so a large history can bury the real rules among thousands. The alternative is a test of significance, or a default support that grows with the history. Either would turn down some rules that meet the user's minimums.
- **Should every pair of fields be compared?** Here it is, which takes minutes for a survey with 200 fields. The alternative is to let the user say which fields a condition may ask about.
- **Should letters from different alphabets that look alike be marked?** Not here, so a Cyrillic "А" and a Latin "A" read the same in a rule. Marking them would make some ordinary names harder to read.

## What must always hold
1. Every rule that I'm shown meets my minimum support and accuracy, at its place in the list.
2. The counts are exactly what I'd get by running the list, in order, over the reviews.
3. A record that nobody reviewed is never evidence, for a rule or against one.
4. The reviews that I held aside have no effect on which rules I get, on their order, or on which are fallbacks.
5. Changing a record that a reviewer approved always counts as a mistake.
6. No proposal makes more work than it saves on the reviews that it was learned from.
7. Applying rules leaves alone every field that they don't name.
8. Every fallback that I'm shown is marked, with exactly the counts that it has alone, and nothing else is marked.

## Other rules
- A review made exactly at the cutoff is held aside.
- A "corrected" record that ends as it began counts as approved.
- Each entry is one piece of evidence. Ids are only labels, so an entry that's given twice counts twice.
- A rule's worth is its successes less its mistakes, doubled for a swap, and divided by its number of conditions. Of the rules for one action, the one that's worth most is taken. The list is built greedily from those, so it may not be the best possible list, or be strictly in order of worth.
- A plain replacement of one known value, such as `When country is "UK", set country to "GB"`, is taken before any broader rule for the same action, if it meets the minimums.
- A rule puts right another's mistake if it's a success on that record and they change a field in common.
- When a rule has to wait for narrower ones, they're added until none is left, and then it competes again. Their actions are taken in the usual order. If such an action has a better rule than the narrower one, that still comes first, unless it's waiting too.
- When rules are compared, by worth or in a tie, a fallback counts as having one more condition, and never as a plain replacement. That doesn't count towards `max_conditions`.
- Between rules of equal worth, the order of preference is fewer conditions, fewer mistakes, no exception, conditions on the changed field, and exact values over patterns.
- Of the conditions on one field that fit the same reviews, the one that's used is the first of: an exact value, the same as another field, a word, a prefix, a mark, all digits, some or no digits, and not blank. Of two words or two prefixes, it's the longer.
- An exception has to prevent at least `min_support` mistakes, so that a few approved records can't be explained away by a coincidence.
- Every proposal has at least one condition. None asks about a field that's blank in all of the earlier reviews, before and after editing.
- The order of the entries, and of a record's fields, has no effect on the rules.
- Words are separated by ASCII characters other than letters and digits. Digits and punctuation marks are ASCII too.
- A printed rule spells out any character that can't be seen, as in `"GB\u{200b}"`, and any accent that could have been joined to its letter and wasn't, as in `"Zoe\u{0308}"`.
