# Notes

## Open questions
None.

## What must always hold
README.md says what a fallback, a rework, a fill, variety and losing a value are.

1. Every rule that I'm shown meets my minimum support and accuracy at its place in the list, and doesn't make more work than it saves on the reviews that it was learned from.
2. The counts are exactly what I'd get by running the list, in order, over the reviews. Changing a record that a reviewer approved always counts as a mistake.
3. A record that nobody reviewed is never evidence, for a rule or against one.
4. The reviews that I held aside have no effect on which rules I get, on their order, or on which are fallbacks.
5. Applying rules leaves alone every field that they don't name. No rework or fill ever blanks a field, and a fill never overwrites a value or changes its source.
6. Every fallback that I'm shown is marked, with exactly the counts that it has alone, and nothing else is marked.
7. Unless I turn the test off, every proposal passes the test for luck, or is exempt.
8. I'm never shown a rework or a fill that lacks variety, or a joined action that too few records need.
9. Turning rules down only takes rules out of the list that I'd otherwise get. I'm never shown one that I've turned down, the rest keep their order, and each that goes is counted as left out or as also out. If no proposal is one that I've turned down, the report doesn't change at all.
10. Every value that a rule loses is reported against that rule, and nothing else is.

## Other rules
These are the ones that neither SPEC.md nor README.md gives.

### Evidence
- A "corrected" record that ends as it began counts as approved.
- Each entry is one piece of evidence. Ids are only labels, so an entry that's given twice counts twice.
- If two rules overwrite the only two copies of a value that the reviewer moved, both lose it.

### Which rules are acceptable
- Only a rework or a fill may have no condition, with or without an exception. No proposal asks about a field that's blank in all of the earlier reviews, before and after editing.
- An exception has to prevent at least `min_support` mistakes, so that a few approved records can't be explained away by a coincidence.
- With a minimum accuracy of a half or less, the test for luck's shorter rule still has to be right more often than wrong to meet it. The owner has settled this.

### Worth and ties
- A rule's worth is its successes less its mistakes, doubled for a swap, and divided by its number of conditions, or by one if it has none. Of the rules for one action, the one that's worth most is taken. The list is built greedily from those, so it may not be the best possible list, or be strictly in order of worth.
- A plain replacement of one known value, such as `When country is "UK", set country to "GB"`, is taken before any broader rule for the same action, if it meets the minimums. It still has to wait for any narrower rule that would put its mistakes right.
- When rules are compared, by worth or in a tie, a fallback counts as having one more condition, and never as a plain replacement. That doesn't count towards `max_conditions`. So a fallback with no condition keeps its worth, and loses only ties.
- Between rules of equal worth, the order of preference is fewer conditions, fewer mistakes, no exception, conditions on the changed field, and exact values over patterns. That holds between different actions too. After that, a replacement, a clearing or a swap goes first, then a single rework in the order of README.md's table, then a fill, and then a joined action, by the kind of its first half and then of its second. None of this applies to the condition that an echo gets in a circle, so `area starts with "p"` can win there over `by is "fax"`.
- Of the conditions on one field that fit the same reviews, the one that's used is the first of: an exact value, the same as another field, a word, a prefix, a mark, all digits, some or no digits, and not blank. Of two words or two prefixes, it's the longer.

### Waiting
- A rule puts right another's mistake if it's a success on that record and they change a field in common.
- When a rule has to wait for narrower ones, they're added until none is left, and then it competes again.
- The actions that have a narrower rule are taken in the usual order, except that echoes come last. An *echo* is a rework or a fill that repeats more of the waiting rule's successes than it puts mistakes right, as two pairs do that both tidy spaces.
- The first such action's best rule goes ahead, even if it isn't the narrower one, and may have to wait in its turn. But if it isn't the narrower one and is waiting already, the rules have come round in a *circle*, and the narrower one goes ahead.
- In a circle, an echo's narrower rule has one condition if it can, such as `When street has the word "Rd"`, whatever it's worth. That's the condition that puts the most mistakes right, then the one that fits the fewest reviews, and then the one whose wording sorts first. If an echo that was met on the way round has such a rule that's narrower still, the narrowest goes ahead.

### Turning down
- A condition that's written twice in a rule that I've turned down counts once.
- The other proposals are judged from the top, each after those that have stayed, and none waits again for narrower rules.

### Text
- Words are separated by ASCII characters other than letters and digits. Digits and punctuation marks are ASCII too.
- A saved rule doesn't load if it removes an ASCII letter or digit, or if it replaces or writes anything but one word as a word.
- A printed rule spells out any character that can't be seen or is drawn blank, other than an ordinary space, as in `"GB\u{200b}"` and `"GB\u{2800}"`. It spells out any accent that could have been joined to its letter and wasn't, as in `"Zoe\u{0308}"`, and any that begins the quoted text or follows a character that's spelled out.
- Letters from different alphabets that look alike aren't marked, so a Cyrillic "А" and a Latin "A" read the same in a rule. The owner has settled this.
