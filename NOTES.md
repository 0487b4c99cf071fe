# Notes

## Open questions
- **Do the minimums apply to the held-aside reviews too?** Not here. Dropping a rule because it did badly on them would let them choose the rules. So such a rule is still proposed, with its bad counts beside it.
- **Is support the records that a rule changes, or those that it gets right?** Here it's those that it gets right, which is the stricter reading.
- **Does a rule see what earlier rules wrote?** Not here. Conditions read the record as it arrived, and the first rule to change a field keeps it. So turning down one proposal can't change those for other fields, unless a swap links them.
- **Is a replacement of a whole value, or of a part?** Here it's of a whole value. Changing "St" to "Street" inside many different addresses isn't learned.

## What must always hold
1. Every rule that I'm shown meets my minimum support and accuracy, at its place in the list.
2. The counts are exactly what I'd get by running the list, in order, over the reviews.
3. A record that nobody reviewed is never evidence, for a rule or against one.
4. The reviews that I held aside have no effect on which rules I get, or on their order.
5. Changing a record that a reviewer approved always counts as a mistake.
6. No proposal makes more work than it saves on the reviews that it was learned from.
7. Applying rules leaves alone every field that they don't name.
