# Notes

## Open questions
SPEC.md is silent on these. Each says what the service does for now.

- **Does dissent block a freeze?** No. The spec asks for a review and a record, and gives nobody a veto. So a dissent counts as that person's review, and is kept with the edition.
- **Does a pure renaming need the linguist?** Yes, as every proposal does. It needs no series owner.
- **Who is the "relevant" adviser?** One for the community of each category that the proposal changes, retires or creates, and of each category that shares a name or a written answer whose use it changes. A community that has no adviser isn't skipped: the proposal waits for one.
- **Is a category's name also a written answer?** No. Only the answers that are listed under a category are counted in it, which is why a renaming can't move anybody. To count the new name too, assign it, and the proposal is then no longer a pure renaming.
- **May one person fill every seat?** Yes. Someone who is the linguist, the adviser and a series' owner settles all three with one review. The alternative is to require different people.
- **How far is the admin trusted?** Wholly. They may appoint themselves, and may remove a series or change its owner just before a freeze, so that its owner is never asked. The edition doesn't record that.
- **Does a change that's already true hold others back?** No. If a proposal assigns an answer to the category that already has it, one that moves that answer doesn't overlap it. An edition may adopt both, and the answer moves, with its usual reviews.
- **Which other spellings are the same?** No others. A straight and a curly apostrophe differ, as do full-width and ordinary letters, and look-alikes from two alphabets. Case follows Unicode's default rules and not Turkish ones, so "İNGİLİZCE" isn't "İngilizce". Such an answer is unresolved until it's listed, and such a name isn't reported as ambiguous.
- **Should a report look back past the last edition?** It doesn't. It names the comparisons that are lost with the edition that it amends, and not the older ones that depend on those.

## What must always hold
1. Every answer lands in exactly one category or in the unresolved group, so the total never changes.
2. A split never invents historical counts for its new categories.
3. A comparable group holds the same written answers in every edition that it spans, and is no larger than it has to be.
4. A pure renaming moves no answer and loses no comparison, but still needs the community adviser's review.
5. No proposal gets into an edition until a linguist, each relevant adviser and the owner of each affected series have reviewed it.
6. Dissent is never edited or removed.
7. A frozen edition never changes, and nor does a proposal once it's been submitted.
8. A proposal's reviewers, its report and what's adopted all come from the changes that were submitted.
9. After a freeze, each series has the same owner, and just the categories that came from its old ones.

## Other rules
**Answers and categories**
- Answers are matched, stored and shown without regard to case, spacing or invisible characters, such as direction marks and joiners. Accents and punctuation count. Names are compared in the same way, and a list takes no name or answer that's then blank. Rows of a table that are the same answer are added up.
- An answer is shown in the form that it's matched in, so "Weißrussisch" is shown as "weissrussisch".
- An answer is unresolved if no category lists it, or if several do. The unresolved group shows each answer's own count.
- A name is ambiguous if more than one category has it as its name or lists it as an answer. That's reported, and doesn't stop a proposal.
- A split or a merge makes categories with new codes, and a retired code is never used again. One proposal can't make a category and then split or merge it.
- An answer that no part of a split lists stays with any other categories that list it. If there's just one, it's counted there from then on, the report shows that move, and that category's adviser and series owners have to review. Otherwise it's unresolved.
- A merge keeps all of its sources' answers.
- An assignment replaces the categories that list the answer, so an empty `to` leaves it unresolved.

**Comparisons**
- Comparability depends on the lists and not on the counts, so moving an answer that nobody gave still breaks a comparison.
- A split's parts are only compared together, even if one takes every answer.
- A merge's sources are only compared together too, even if one had no answers.
- A historical count is a sum of what the older edition showed: whole categories, and answers that were unresolved then. So a merged category has one, and so does a category that gains an unresolved answer.
- A comparison covers every edition in its span, so an answer that moves away and back still ties two categories together.
- A freeze without `counts` recodes the previous table, and `counts_from` says which edition that table came with. A proposal's impact uses the table of the edition that it amends.

**Proposals and reviews**
- Edition 1 is the list that's already in use, and isn't reviewed.
- A proposal that changes nothing is refused. To alter one, withdraw it and submit another, which is reviewed afresh.
- Two proposals overlap if they concern the same category, name or answer. They can't go into one edition, unless they're resubmitted as one proposal.
- Proposals that an edition doesn't adopt lapse, and can't be reviewed or adopted later. An edition may adopt none.
- A series is affected if one of its categories is split or merged, or gains or loses an answer. That includes a series that's registered after the proposal.
- A review speaks for each seat that its author holds on the proposal: linguist, adviser or owner. It only counts while they still hold that seat, but stays on record.
- A proposal's author can't be its linguist or its adviser, but does review it for a series that they own.
- A dissent needs a comment. A later approval doesn't replace it.
- Accounts are never deleted, since the record names them. The admin is trusted to check whose an account is before appointing it.

**Limits**
- A list has up to 10,000 categories and 50,000 listed answers. A table has up to 50,000 rows, each with a count of up to ten billion.
- A code is 1 to 32 lower-case letters, digits, hyphens or underscores. A name or an answer has up to 200 bytes, and a reason or a comment up to 8,000.
- An edition may have 500 proposals, counting withdrawn ones, of up to 1,000 changes each. One person may review a proposal 20 times, even if they then gain a seat on it.
- There may be 100 series, and each may have every category in the list.
- A comparison spans up to 20 editions.
