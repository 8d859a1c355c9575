# Notes

## Open questions
SPEC.md is silent on these. Each says what the service does for now.

- **Does dissent block a freeze?** No. The spec asks for a review and a record, and gives nobody a veto. So a dissent counts as that person's review, and is kept with the edition.
- **Does a pure renaming need the linguist?** Yes, as every proposal does. It needs no series owner.
- **Who is the "relevant" adviser?** One for the community of each category that the proposal changes, retires or creates, and of each category that shares a name or a written answer whose use it changes. A community that has no adviser isn't skipped: the proposal waits for one.
- **Is a category's name also a written answer?** No. Only the answers that are listed under a category are counted in it, which is why a renaming can't move anybody. To count the new name too, assign it, and the proposal is then no longer a pure renaming.

## What must always hold
1. Every answer lands in exactly one category or in the unresolved group, so the total never changes.
2. A split never invents historical counts for its new categories.
3. A comparable group holds the same written answers in every edition that it spans, and is no larger than it has to be.
4. A pure renaming moves no answer and loses no comparison, but still needs the community adviser's review.
5. No proposal gets into an edition until a linguist, each relevant adviser and the owner of each affected series have reviewed it.
6. Dissent is never edited or removed.
7. A frozen edition never changes, and nor does a proposal once it's been submitted.
