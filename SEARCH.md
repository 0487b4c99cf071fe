# The search and its words
This is for people who change the search, which starts in src/choose.stet. Its words are in bold where they're explained, and each is followed by its module in src/. README.md explains those that users see, such as rework, fill and fallback.

## What it works on
The earlier reviews become a **grid** of numbers, with a **row** for each review and a **column** for each field (grid). A **feature** is a condition that enough rows meet, and it's a **repeat** if a better one on another field has the same rows (features).

An **edit** is an action in terms of the grid. Its variables are called `change`, since `edit` is a keyword. Most edits can be read off the grid, but reworks have to be guessed (explain), and a **sighting** is a rework that reviewers made often enough to have a rule (sightings). A joined rework is a **pair**, and it's **needed** in the rows that neither half would get right alone. A rework or a fill has **grounds** if it has the variety and the joining that README.md asks for.

A **draft** is a rule in terms of features and an edit. The **evidence** says what a draft would do at the end of the list so far, given the fields that earlier rules have **taken** (evidence). Its **outcome** in a row is a success, a mistake or a skip. Its **scope** is a short list of rows that includes all those that it could change.

A draft with its counts is **scored** (ranking). Its **breadth** is the number of rows that it changes, and a **narrower** rule has less. Its **margin** over another says which is worth more, and their **flaws** break a tie.

## How it builds the list
1. Each edit that could have a rule is a **target**, which keeps that edit's best rule (targets). That goes **stale** when the list gains a rule for the same field, and is then only a hint. The best rule of all the targets is next for the list (choose).
2. A target's rules are divided into **leads**, by the feature that they start with (leads). Each lead has a **memo** of its last search, so that most needn't be searched again. The edit's **fixes** are the rows that it would still get right.
3. A **search** tries a lead's rules, by adding features to a **branch** (search). It skips those that can't reach the **bar**, which is the **height** of the best so far: its successes less its mistakes, for each condition. Its **slack** is how many mistakes other rules could take before the memo might be wrong. It finds the features to add by counting them (counting), and puts a rule to the test for luck before it keeps it (luck).
4. The best rule may have to wait (waiting). An **opening** is some of its mistakes, which another edit would put right, and it **admits** that edit's narrower rules if they put enough of those right (openings). The opening is an **echo** if the edit is a rework or a fill that repeats more of the waiting rule's successes than it puts mistakes right. An echo's **aimed** rule has just one condition, and is a way out if rules wait for each other in a **circle**. NOTES.md has the rules for all of that.

The search keeps counts of its own, so src/report.stet checks its answer against the replay. src/grounds.stet is the check of grounds, and shares no counts with the search.
