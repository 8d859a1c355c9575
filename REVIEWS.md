# Reviews

## 2027-01-09, at 2e89af6
**No bug found.** All of this ran on the built server.

### What was tried
- 100 random runs of 8 editions, compared with a separately written model: about 3,400 proposals in mixed spellings, with their reports, overlaps and needed reviews, and then editions, comparisons, releases and both kinds of history. Every `as_of` reply that was kept was the same after later writes and a kill.
- A stranger and an account that's off the panel, three freezes at once, one keyed release sent eight times at once, and 12 kills during or just after a release, each with a retry.
- Odd JSON, queries, numbers, account names and page cursors, README.md's requests, and data that the version before the spelling rules had saved.
- The largest lists and tables in several scripts, 1,000 splits or merges in one proposal, 500 proposals in one freeze with 100 series, and 10,000 communities on one proposal. The slowest request was a comparison of 20 of the largest editions, at 2.6 s.

### For the owner to decide
1. **Adding a newly recognized language to a series blanks its whole past.** This is the open question in NOTES.md, but it reaches further than the example there, since a split is the only way to add a category. Edition 1 has cym (Welsh 500) and oth (Cornish 5 and Basque 8). Edition 2 splits oth into cor and rest. The series celtic, of just cym, has 500 and 500. Once the admin adds cor, it has null and 505, where the ticket's words give 505 and 505. If edition 3 then assigns Cornish to cym, celtic is still null in edition 1 while it has the empty cor, and is 505 there without it, for the very same answers.
2. **`GET /editions` ignores `as_of` without saying so.** `/editions?as_of=0` is 200, and its `release` went from 0 to 1 after a release. `/releases?as_of=0` lists every release too. README.md doesn't offer `as_of` on those, but rule 12 speaks of any successful reply with it, and a series' history refuses it. A misspelled `/editions/1?asof=0` also gives the newest figures.
3. **A mistake in the baseline is permanent.** One with `"categories": []` is accepted. A second baseline is then 409, and no change can add a category to an empty list, so the data has to be deleted.
4. **An old spelling can drop people from a series' past.** This needs data from before apostrophes were matched. quc lists "k’iche’" (45 people), and a series of quc and acr has 65. Split quc, with a part that lists "K’iche’", and freeze without counts. The series has 20 and 20, though it has every part, and no proposal can list the old spelling again. Releasing the same table for edition 1 brings the series back to 65, but takes quc there from 45 to 0.
5. **Look-alikes still get past an adviser,** as README.md says. Renaming a category to "Аchi", with a Cyrillic А, doesn't need the adviser for Achi.
6. **A last release can't be corrected.** An edition's 21st is 409, so a wrong 20th stays its table.
7. **Some contrived requests are within the limits in NOTES.md, but don't fit.** Nothing was saved by any of them. The largest baseline in Cyrillic is 413 if it's sent with `\u` escapes. A split that replaces 50,000 answers of nearly 200 bytes is 413 if they're made of "İ", and 500, for want of memory, if they're made of U+0958. Both of those letters grow when they're matched.
