# Notes
README.md explains the words that are used here. There are no open questions about the spec.

## What must always hold
1. Every answer lands in exactly one category or in the unresolved group, so recoding a table never changes its total. When a release replaces a table, the changes in its `revisions` and in the unresolved count add up to the change in the total.
2. A split never invents historical counts for its new categories, even by way of a series.
3. A comparable group holds the same written answers in every edition that it spans, and is no larger than it has to be.
4. A pure renaming moves no answer and loses no comparison, but still needs the community adviser's review.
5. No proposal gets into an edition until a linguist, each relevant adviser and the owner of each affected series have reviewed it.
6. A proposal's reviewers, its report and what's adopted all come from the changes that were submitted.
7. Nothing on record is changed or removed: a frozen edition with the table that came with it, a release, a proposal or a review, including a dissent. So a successful reply with `as_of`, or a release's report, stays the same whatever is loaded or frozen later.
8. A release changes only counts. It changes no list, comparable group, null in a history or lost comparison, nor any proposal's status or which reviews it needs and has.
9. After a freeze, each series has the same owner, and just the categories that came from its old ones.
10. Spellings that match are one name or answer everywhere: in counts, moves, ambiguous names, overlaps and the reviews that are needed.
11. In a category's history, `count`, less its `unresolved`, is the sum of the counts that the same edition shows for the entry's `categories`, with the same `as_of`.
12. All of the counts in a series' history are of the same written answers, and the last is the sum of the counts that the latest edition shows for the series' categories.
13. After a start with both `ADMIN_NAME` and `ADMIN_PASSWORD`, only the named account has an admin's powers, and no earlier password or its sessions gives them.
14. A successful read never ignores a query parameter.
15. A write that is refused as empty, blank or too large saves nothing.
16. Whatever an earlier version stored can still be opened and read, even if a request for it would now be refused.

## Other rules
**Spellings**
- U+0060, U+00B4, U+02BB, U+02BC, U+2018, U+2019, U+A78B and U+A78C match the straight apostrophe. U+2010 to U+2015 and U+2212 match the plain hyphen. U+FF01 to U+FF5E match as the ASCII characters that they stand for do. Any other punctuation counts.
- Those combine with the other rules, so "ŉ", whose capital is U+02BC and an N, matches "'n". U+1FEF and U+1FFD match the apostrophe too, since Unicode makes them the same characters as U+0060 and U+00B4.
- Invisible characters include direction marks and joiners. A list takes no name or answer that's blank without them.
- An answer is stored and shown in the form that it's matched in, so "Weißrussisch" is shown as "weissrussisch", and "K’iche’" as "k'iche'". Rows of a table that are the same answer are added up.
- A category's name is kept and shown as it was submitted, so correcting just its apostrophes is a pure renaming.

**Answers and categories**
- A category's name isn't by itself a written answer. To count a new name too, assign it, and the proposal is then no longer a pure renaming.
- The unresolved group shows each answer's own count.
- A name is ambiguous if more than one category has it as its name or lists it as an answer. That's reported, and doesn't stop a proposal.
- A split or a merge makes categories with new codes. One proposal can't make a category and then split or merge it.
- An answer that no part of a split lists stays with any other categories that list it. If there's just one, it's counted there from then on, the report shows that move, and that category's adviser and series owners have to review.
- A merge keeps all of its sources' answers.
- An assignment replaces the categories that list the answer, so an empty `to` leaves it unresolved.

**Comparisons and histories**
- Comparability depends on the lists and not on the counts. So moving an answer that nobody gave still breaks a comparison, and a split's parts or a merge's sources are only compared together, even if one of them has every answer.
- A comparison covers every edition in its span, so an answer that moves away and back still ties two categories together.
- A report only names the comparisons that are lost with the edition that it amends, and not the older ones that depend on those.
- In a category's history, `unresolved` is 0 if nobody in its `count` was unresolved, and null just where `count` is.
- A series' history goes back to before the series was registered, and no open proposal affects it.
- It leaves out an answer that's unresolved in the latest edition, even if only the series' own categories list it.
- Its nulls before a split stay through later merges, and even if the series' parts took every answer.

**Tables and releases**
- A release may equal the last one, and a refused one takes no number.
- An empty table is still a table, so an edition that has one doesn't borrow another.
- A proposal's impact follows the table that the edition it amends shows, even once the proposal is closed.
- A review's `as_of` is the newest release's number, whichever edition that was for.
- A release's report compares what its own edition showed just before and just after it, even if the table before was borrowed. It doesn't list the later editions that the release reaches.

**Proposals and reviews**
- Edition 1 isn't reviewed.
- A proposal that changes nothing is refused. To alter one, withdraw it and submit another, which is reviewed afresh.
- Two proposals overlap if they concern the same category, name or answer. They can't go into one edition, unless they're resubmitted as one proposal.
- A change that's already true holds no other back. If a proposal assigns an answer to the category that already has it, one that moves that answer doesn't overlap it. An edition may adopt both, and the answer moves, with its usual reviews.
- Proposals that an edition doesn't adopt lapse, and can't be reviewed or adopted later. An edition may adopt none.
- A community that has no adviser isn't skipped: the proposal waits for one.
- A series is affected if one of its categories is split or merged, or gains or loses an answer, so a pure renaming affects none. That includes a series that's registered after the proposal.
- A review speaks for every seat that its author holds on the proposal, so one review may settle them all. It only counts while they still hold that seat.
- A proposal's author can't be its linguist or its adviser, but does review it for a series that they own.
- A dissent needs a comment, and a later approval doesn't replace it.
- The admin is wholly trusted. They may appoint themselves, and may remove a series or change its owner just before a freeze, so that its owner is never asked. The edition doesn't record that.
- Accounts are never deleted, since the record names them. The admin is trusted to check whose an account is before appointing it.

**Queries**
- An `as_of` that's any other integer than 0 or a release's number is 404, even a negative or a huge one. One that's no integer is 400, even if it's empty.
- A parameter that a GET doesn't take is 400 even if it's empty, or the path names nothing that's stored. Someone who may not read gets 401 or 403 first.
- A page's `from` is 400 unless it's empty, or is a `next` from the same list.

**The admin's settings**
- `ADMIN_NAME` is matched without regard to case, as at a login. A former admin keeps its password and its sessions.
- `ADMIN_PASSWORD` is also refused if it's only spaces, has a control character or is a password's hash, though joining takes those.
- A service with no accounts doesn't start with a name and no password.

**Limits**
- A code is 1 to 32 lower-case letters, digits, hyphens or underscores. A reason or a comment has up to 8,000 bytes, and a row's count is up to ten billion.
- A table's answers and a category's name may grow past 200 bytes in matching.
- A proposal's changes may take a list past 50,000 listed answers and back, but it can't have over 100,000 when a split or a merge begins.
- A proposal is 413 if it takes over 64 MiB to store, with its effect on the list.
- An edition may have 500 proposals, counting withdrawn ones, and 20 releases.
- One person may review a proposal 20 times, even if they then gain a seat on it.
- There may be 100 series, and each may have every category in the list.
- A comparison spans up to 20 editions.
