# Notes

## Open questions
None.

## What must always hold
1. Every rule that I'm shown meets my minimum support and accuracy, at its place in the list.
2. The counts are exactly what I'd get by running the list, in order, over the reviews.
3. A record that nobody reviewed is never evidence, for a rule or against one.
4. The reviews that I held aside have no effect on which rules I get, on their order, or on which are fallbacks.
5. Changing a record that a reviewer approved always counts as a mistake.
6. No proposal makes more work than it saves on the reviews that it was learned from.
7. Applying rules leaves alone every field that they don't name.
8. Every fallback that I'm shown is marked, with exactly the counts that it has alone, and nothing else is marked.
9. Unless I turn the test off, every proposal passes the test for luck, or is exempt.
10. No rework or fill ever blanks a field, and a fill never overwrites a value or changes its source.
11. I'm never shown a rework or a fill that lacks variety, or a joined action that too few records need.
12. I'm never shown a rule that I've turned down.
13. Turning rules down never brings in a rule that I wouldn't otherwise be shown, or reorders the rest.
14. If no proposal is one that I've turned down, the report is just as it would be with none turned down.
15. The rules that I'm shown, with those counted as left out and as also out, add up to the rules that I'd get with none turned down.
16. Every value that a rule loses is reported against that rule, and nothing else is.

A rule *loses* a value in a review if it changes a field that wasn't blank, the reviewer changed another field to exactly the value that this one arrived with, and once the whole list has run, no field has exactly that value.

A *rework* is an action that tidies spaces, removes a character, keeps the digits, changes case or replaces a word, or two of those joined. A *fill* copies another field into a blank one.

## Other rules
The owner has settled these:
- The minimums don't apply to the held-aside reviews. A rule that does badly on them is still proposed, with its bad counts beside it.
- Support is the records that a rule gets right, and not all those that it changes.
- A rule doesn't see what earlier rules wrote. Conditions read the record as it arrived, and the first rule to change a field keeps it.
- A rule that fails the test for luck can't pass by adding a condition that leaves out no record. It's the same rule as the shorter one, and has to pass as that.
- With a minimum accuracy of a half or less, the test for luck's shorter rule still has to be right more often than wrong to meet it.
- A rework or a fill is skipped if it would change nothing or leave the field blank, and later rules may then have that field. A fill reads its source as it arrived.
- The halves of a joined action run in this order: tidy, remove, keep the digits, upper case, lower case, capitalize, replace a word. Two removals, or two word replacements, run in the code-point order of what they take out.
- The successes of a rework or a fill have to leave at least `min_support` different values in the field, and at least two. A joined action also needs `min_support` successes that neither half would get alone. Both are counted on the earlier reviews, at the rule's place in the list.
- Every pair of fields is compared, though that takes minutes for a survey with 200 fields.
- Letters from different alphabets that look alike aren't marked, so a Cyrillic "А" and a Latin "A" read the same in a rule.
- A joined action isn't proposed if its second half only undoes or redoes the first. If clerks change both "St" and "Str" to "Street", I get the two plain rules, and not `replace the word "St" with "Str" and then replace the word "Str" with "Street"`, since no clerk wrote "Str". Such a pair still runs if I write it myself.
- A rework has to wait for a narrower one even if that one's condition is arbitrary, as in `When currency is "USD", tidy the spaces in street and then capitalize the words in street`.
- A small real fill may be missed on a survey, to keep learning fast. If over ten fields hold what clerks put in a blank only as often as chance would, none of those is tried as a source, unless the test for luck is off.
- A proposal that I've turned down is left out, and nothing is proposed in its place. The totals take no credit for it, and the report counts the proposals that matched my list.
- Two rules are the same if they have the same action, conditions and exception. The order of the conditions doesn't matter, and nor does that of a swap's two fields.
- `a is the same as b` isn't the same condition as `b is the same as a`, though they match the same records. Either may be proposed, so I have to turn down both.
- A rule that isn't good enough without one that I've turned down is left out too, since rules 1, 6 and 11 still hold. The report counts it as also out, unless it matched my list.
- A rule that loses a value is still proposed, with the same counts.

The rest are:
- A review made exactly at the cutoff is held aside.
- A "corrected" record that ends as it began counts as approved.
- Each entry is one piece of evidence. Ids are only labels, so an entry that's given twice counts twice.
- A rule's worth is its successes less its mistakes, doubled for a swap, and divided by its number of conditions, or by one if it has none. Of the rules for one action, the one that's worth most is taken. The list is built greedily from those, so it may not be the best possible list, or be strictly in order of worth.
- A plain replacement of one known value, such as `When country is "UK", set country to "GB"`, is taken before any broader rule for the same action, if it meets the minimums. It still has to wait for any narrower rule that would put its mistakes right.
- A rule puts right another's mistake if it's a success on that record and they change a field in common.
- When a rule has to wait for narrower ones, they're added until none is left, and then it competes again.
- The actions that have a narrower rule are taken in the usual order, except that echoes come last. An *echo* is a rework or a fill that repeats more of the waiting rule's successes than it puts mistakes right, as two pairs do that both tidy spaces.
- The first such action's best rule goes ahead, even if it isn't the narrower one, and may have to wait in its turn. But if it isn't the narrower one and is waiting already, the rules have come round in a *circle*, and the narrower one goes ahead.
- In a circle, an echo's narrower rule has one condition if it can, such as `When street has the word "Rd"`, whatever it's worth. That's the condition that puts the most mistakes right, then the one that fits the fewest reviews, and then the one whose wording sorts first. If an echo that was met on the way round has such a rule that's narrower still, the narrowest goes ahead.
- When rules are compared, by worth or in a tie, a fallback counts as having one more condition, and never as a plain replacement. That doesn't count towards `max_conditions`. So a fallback with no condition keeps its worth, and loses only ties.
- Between rules of equal worth, the order of preference is fewer conditions, fewer mistakes, no exception, conditions on the changed field, and exact values over patterns. That holds between different actions too. After that, a replacement, a clearing or a swap goes first, then a single rework in the order above, then a fill, and then a joined action, by the kind of its first half and then of its second. None of this applies to the condition that an echo gets in a circle, so `area starts with "p"` can win there over `by is "fax"`.
- Of the conditions on one field that fit the same reviews, the one that's used is the first of: an exact value, the same as another field, a word, a prefix, a mark, all digits, some or no digits, and not blank. Of two words or two prefixes, it's the longer.
- An exception has to prevent at least `min_support` mistakes, so that a few approved records can't be explained away by a coincidence.
- A rework or a fill may have no condition, with or without an exception. Every other proposal has at least one. None asks about a field that's blank in all of the earlier reviews, before and after editing.
- Once a proposal is turned down, the others are judged from the top, each after those that have stayed. One is left out only if it no longer meets the minimums there, or lacks variety or records that need both of its halves. One that stays has the counts and the fallback mark of its new place, and doesn't wait again for narrower rules.
- If two rules overwrite the only two copies of a value that the reviewer moved, both lose it.
- A condition that's written twice in a rule that I've turned down counts once.
- The order of the entries, and of a record's fields, has no effect on the rules.
- A saved rule doesn't load if its halves are out of order, if it removes an ASCII letter or digit, or if it replaces or writes anything but one word as a word.
- Words are separated by ASCII characters other than letters and digits. Digits and punctuation marks are ASCII too.
- A printed rule spells out any character that can't be seen or is drawn blank, other than an ordinary space, as in `"GB\u{200b}"` and `"GB\u{2800}"`. It spells out any accent that could have been joined to its letter and wasn't, as in `"Zoe\u{0308}"`, and any that begins the quoted text or follows a character that's spelled out.
