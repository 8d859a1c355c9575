# Notes

## What must always hold
1. Every answer lands in exactly one category or in the unresolved group, so the total never changes.
2. A split never invents historical counts for its new categories, even by way of a series.
3. A comparable group holds the same written answers in every edition that it spans, and is no larger than it has to be.
4. A pure renaming moves no answer and loses no comparison, but still needs the community adviser's review.
5. No proposal gets into an edition until a linguist, each relevant adviser and the owner of each affected series have reviewed it.
6. Dissent is never edited or removed.
7. A frozen edition never changes, except that a release may give it another table to show. Nor does a proposal, once it's been submitted.
8. A proposal's reviewers, its report and what's adopted all come from the changes that were submitted.
9. After a freeze, each series has the same owner, and just the categories that came from its old ones.
10. Spellings that match, by the rules below, are one name or answer everywhere: in counts, moves, ambiguous names, overlaps and the reviews that are needed.
11. In a category's history, `count`, less its `unresolved`, is the sum of the counts that the same edition shows for the entry's `categories`, with the same `as_of`.
12. A published figure can always be reproduced. No release is ever changed or removed, and nor is a table that came with a freeze or the baseline. A successful reply with `as_of`, or a release's report, stays the same whatever is loaded or frozen later.
13. A release changes only counts. Lists, comparable groups, the nulls in a history, lost comparisons, and each proposal's status and needed reviews stay as they were.
14. A release accounts for everyone. The changes in its `revisions`, plus the change in the unresolved count, add up to the change in the total.
15. The last `count` in a series' history is the sum of the counts that the latest edition shows for the series' categories.
16. All of the counts in one series' history are of the same written answers.
17. After a start with both settings, only the named account has an admin's powers, and no earlier password or its sessions gives them.
18. A successful read never ignores a query parameter.
19. A write that is refused as empty, blank or too large saves nothing.
20. Stored data opens and reads as it did, even where it would now be refused.

## Other rules
**Answers and categories**
- Answers are matched, stored and shown without regard to case, spacing or invisible characters, such as direction marks and joiners. Names are compared in the same way, and a list takes no name or answer that's then blank. Rows of a table that are the same answer are added up.
- U+0060, U+00B4, U+02BB, U+02BC, U+2018, U+2019, U+A78B and U+A78C match the straight apostrophe. U+2010 to U+2015 and U+2212 match the plain hyphen. U+FF01 to U+FF5E match as the ASCII characters that they stand for do.
- Those combine with the other rules, so "ŉ", whose capital is U+02BC and an N, matches "'n". U+1FEF and U+1FFD match the apostrophe too, since Unicode makes them the same characters as U+0060 and U+00B4.
- Nothing else matches. Accents and other punctuation count, and so does having an apostrophe or a hyphen at all.
- An answer is shown in the form that it's matched in, so "Weißrussisch" is shown as "weissrussisch", and "K’iche’" as "k'iche'".
- A category's name is kept and shown as it was submitted, so correcting just its apostrophes is a pure renaming.
- A category's name isn't by itself a written answer. To count a new name too, assign it, and the proposal is then no longer a pure renaming.
- An answer is unresolved if no category lists it, or if several do. The unresolved group shows each answer's own count.
- A name is ambiguous if more than one category has it as its name or lists it as an answer. That's reported, and doesn't stop a proposal.
- A split or a merge makes categories with new codes, and a retired code is never used again. One proposal can't make a category and then split or merge it.
- An answer that no part of a split lists stays with any other categories that list it. If there's just one, it's counted there from then on, the report shows that move, and that category's adviser and series owners have to review. Otherwise it's unresolved.
- A merge keeps all of its sources' answers.
- An assignment replaces the categories that list the answer, so an empty `to` leaves it unresolved.

**Comparisons**
- Comparability depends on the lists and not on the counts, so moving an answer that nobody gave still breaks a comparison.
- A split's parts are only compared together, even if one takes every answer.
- A merge's sources are only compared together too, even if one had no answers.
- A category's historical count is a sum of what the older edition showed: whole categories, and answers that were unresolved then. So a merged category has one, and so does a category that gains an unresolved answer.
- In a category's history, `unresolved` is how many of the people in its `count` were unresolved in that edition. It's 0 if there were none, and null just where `count` is.
- A report only names the comparisons that are lost with the edition that it amends, and not the older ones that depend on those.
- A comparison covers every edition in its span, so an answer that moves away and back still ties two categories together.

**A series' history**
- It has an entry for each frozen edition, even from before the series was registered.
- A series' answers are those that the latest edition counts in its categories. One that's unresolved there is left out, even if only the series' own categories list it.
- An entry's `count` is how many people gave those answers in the table that its edition shows, wherever that edition counted them. Answers are matched as they're stored, so an old spelling and its plain one are two answers.
- `count` is null in every edition before a split, if the series' categories descend from some of its parts and not from all of them. That's so even through later merges, and even if those parts took every answer. It's null nowhere else.
- It follows each release, each freeze and the admin's edits, and no open proposal. So it can't be asked for as it was, and any `as_of` is 400, even an empty one or for an unknown series.

**Tables and releases**
- A statistician may release a whole table for any frozen edition. It needs no review, and may equal the last one. Releases are numbered from 1 across the service, and a refused one takes no number.
- An edition shows its newest release, or else the table that came with its freeze or baseline, or else whatever the edition before it shows. An empty table is still a table.
- `counts_from` is the edition that the table belongs to, and `release` is the table's number, or 0 if it came with a freeze or the baseline.
- A release doesn't match an answer that its edition's list stores in an old spelling, such as "k’iche’". It leaves those people unresolved in that edition, even if it repeats the old table.
- A proposal's impact, open or closed, uses the table that the edition it amends shows.
- `as_of=N` answers as if only releases 1 to N had been loaded. Any other integer than 0 or a release's number is 404, even a negative or a huge one. Anything else is 400, including an empty value.
- A review still counts after a release. Its `as_of` is the newest release's number when it was given, whichever edition that was for, or 0.
- A release's report compares what its own edition showed just before and just after it, even if the table before was borrowed. It doesn't list the later editions that the release reaches.

**Proposals and reviews**
- Edition 1 is the list that's already in use, and isn't reviewed.
- A proposal that changes nothing is refused. To alter one, withdraw it and submit another, which is reviewed afresh.
- Two proposals overlap if they concern the same category, name or answer. They can't go into one edition, unless they're resubmitted as one proposal.
- A change that's already true holds no other back. If a proposal assigns an answer to the category that already has it, one that moves that answer doesn't overlap it. An edition may adopt both, and the answer moves, with its usual reviews.
- Proposals that an edition doesn't adopt lapse, and can't be reviewed or adopted later. An edition may adopt none.
- A pure renaming needs the linguist and the adviser, and no series owner.
- The relevant advisers are those for the community of each category that a proposal changes, retires or creates, and of each category that shares a name or a written answer whose use it changes. A community that has no adviser isn't skipped: the proposal waits for one.
- A series is affected if one of its categories is split or merged, or gains or loses an answer. That includes a series that's registered after the proposal.
- A review speaks for each seat that its author holds on the proposal: linguist, adviser or owner. It only counts while they still hold that seat, but stays on record.
- One person may fill every seat, and then settles them all with one review.
- A proposal's author can't be its linguist or its adviser, but does review it for a series that they own.
- A dissent is a review and no veto, and is kept with the edition. It needs a comment, and a later approval doesn't replace it.
- The admin is wholly trusted. They may appoint themselves, and may remove a series or change its owner just before a freeze, so that its owner is never asked. The edition doesn't record that.
- Accounts are never deleted, since the record names them. The admin is trusted to check whose an account is before appointing it.

**Queries**
- A parameter that a GET doesn't take is 400 even if it's empty, or the path names nothing that's stored. Someone who may not read gets 401 or 403 first. A write ignores its query.
- A page's `from` is 400 unless it's empty, or is a `next` from the same list.

**The admin's settings**
- `ADMIN_NAME` is matched without regard to case, as at a login. A former admin keeps its password and its sessions, as an ordinary account.
- On data from before passwords could be changed, the first start with both settings logs the admin out, even if the password is the same. Nobody else is logged out.
- `ADMIN_PASSWORD` is also refused if it's only spaces, has a control character or is a password's hash, though joining takes those.
- A service with no accounts doesn't start with a name and no password.

**Limits**
- A list has up to 10,000 categories and 50,000 listed answers. A table has up to 50,000 rows, each with a count of up to ten billion.
- A proposal's changes may take a list past 50,000 listed answers and back, but it can't have over 100,000 when a split or a merge begins.
- A proposal is 413 if it takes over 64 MiB to store, with its effect on the list.
- An older list's answer may have over 200 bytes as it's matched. It stays listed, even through a merge, but can't be assigned or listed by a split's part. A table's answers and a category's name may grow in matching.
- A code is 1 to 32 lower-case letters, digits, hyphens or underscores. A name or an answer has up to 200 bytes, and a reason or a comment up to 8,000.
- An edition may have 500 proposals, counting withdrawn ones, of up to 1,000 changes each. One person may review a proposal 20 times, even if they then gain a seat on it.
- An edition may have 20 releases.
- There may be 100 series, and each may have every category in the list.
- A comparison spans up to 20 editions.
