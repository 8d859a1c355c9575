# Reviews

## 2027-01-09, at 2e89af6
**No bug found.** All of this ran on the built server.

### What was tried
- 100 random runs of 8 editions, compared with a separately written model: about 3,400 proposals in mixed spellings, with their reports, overlaps and needed reviews, and then editions, comparisons, releases and both kinds of history. Every `as_of` reply that was kept was the same after later writes and a kill.
- A stranger and an account that's off the panel, three freezes at once, one keyed release sent eight times at once, and 12 kills during or just after a release, each with a retry.
- Odd JSON, queries, numbers, account names and page cursors, README.md's requests, and data that the version before the spelling rules had saved.
- The largest lists and tables in several scripts, 1,000 splits or merges in one proposal, 500 proposals in one freeze with 100 series, and 10,000 communities on one proposal. The slowest request was a comparison of 20 of the largest editions, at 2.6 s.

### For the owner to decide
1. **Adding a newly recognized language to a series blanks its whole past.** This is the open question in NOTES.md, but it reaches further than the example there, since a split is the only way to add a category. Edition 1 has cym (Welsh 500) and oth (Cornish 5 and Basque 8). Edition 2 splits oth into cor and rest. The series celtic, of just cym, has 500 and 500. Once the admin adds cor, it has null and 505, where the ticket's words give 505 and 505. If edition 3 then assigns Cornish to cym, celtic is still null in edition 1 while it has the empty cor, and is 505 there without it, for the very same answers.
2. **`GET /editions` ignores `as_of` without saying so.** `/editions?as_of=0` is 200, and its `release` went from 0 to 1 after a release. `/releases?as_of=0` lists every release too. README.md doesn't offer `as_of` on those, but rule 12 speaks of any successful reply with it, and a series' history refuses it. A misspelled `/editions/1?asof=0` also gives the newest figures.
3. **A mistake in the baseline is permanent.** One with `"categories": []` is accepted. A second baseline is then 409, and no change can add a category to an empty list, so the data has to be deleted.
4. **An old spelling can drop people from a series' past.** This needs data from before apostrophes were matched. quc lists "k’iche’" (45 people), and a series of quc and acr has 65. Split quc, with a part that lists "K’iche’", and freeze without counts. The series has 20 and 20, though it has every part, and no proposal can list the old spelling again. Releasing the same table for edition 1 brings the series back to 65, but takes quc there from 45 to 0.
5. **Look-alikes still get past an adviser,** as README.md says. Renaming a category to "Аchi", with a Cyrillic А, doesn't need the adviser for Achi.
6. **A last release can't be corrected.** An edition's 21st is 409, so a wrong 20th stays its table.
7. **Some contrived requests are within the limits in NOTES.md, but don't fit.** Nothing was saved by any of them. The largest baseline in Cyrillic is 413 if it's sent with `\u` escapes. A split that replaces 50,000 answers of nearly 200 bytes is 413 if they're made of "İ", and 500, for want of memory, if they're made of U+0958. Both of those letters grow when they're matched.

## 2027-01-09, at cfda733
**No bug found.** This looked where the review above didn't, and all of it ran on the built server.

### What was tried
- Each data file removed, cut short or with a bit flipped, after a kill and after a clean stop. The server gave the same replies or refused to start, except that a cut inside the last write after a kill dropped that write, with a line in the log. Also a second server on the same data, data reached through a link or replaced while in use, a file that can't grow, and full memory. No other accepted write was lost.
- Every character of Unicode 14, and 200,000 random mixes of accents, cases and apostrophes, against a separately written model of the spelling rules. All agreed, and each answer as it's shown matched itself.
- Size that builds up: 120 editions of 8,000 categories, 418 releases of 50,000 rows and 100 series. The reads that were timed took under 0.5 s and a restart took 5 s. Thirty reads at once, beside 12 proposals, gave the same replies as before.
- A list, a table and a split with no answer in common, for a report of 54 MB. One freeze of 500 merges with 10,000 dissents and 100 full series, which took 1 s.
- An idempotency key used with another edition, body, caller or login, and after a change of role. Misspelled fields, bodies that were cut short, chunked, compressed or not UTF-8, and a stranger who held 12 large uploads open. Dissent read in pages across a restart.
- The gaps that NOTES.md names in who has to review. Those that could hurt are items 2 to 4.

### For the owner to decide
1. **No password can be changed, and no admin can be removed.** After a restart with a new `ADMIN_PASSWORD`, the old password still logs in and the new one is 401, and the log doesn't mention it. A new `ADMIN_NAME` adds a second admin, but the first keeps every power. Once the second had dismissed it from the panel, it still dismissed the linguist. `GET /panel` doesn't show who the admins are. So a leaked admin password, or an admin who leaves, controls the panel for good, and README.md doesn't warn of that.
2. **An approval outlasts the figures that it was given for.** The adviser and the series' owner approved moving Gaelic to eng when the report said that 0 people move. The proposal's author then released a table with 60,000, and froze the edition with no new review or warning. The only sign is that the reviews' `as_of` is older.
3. **A series can be emptied without its owner's review, and the edition doesn't say so.** A freeze that moved Welsh out of celtic was 409 for want of its owner. It went through once the admin had removed celtic. Registered again, celtic had 0 in every edition.
4. **Withdrawn proposals can use up an edition.** One statistician submitted and withdrew until the edition had 500. Everyone's next proposal was 409, even after that statistician was dismissed, until the edition was frozen, which can't be undone.
5. **A category's community can't be corrected.** A split gave a part the community "kihce", for "kiche". Renaming that part then needed `adviser:kihce`, and not the real community's adviser. No change sets the community of a category that it keeps, so the admin has to appoint the adviser to the misspelling too.
6. **A retry can be refused although the write was saved.** A keyed release or proposal that's repeated after its author has lost the statistician's role is 403. A release that's repeated after a dismissal and a new appointment is 409 `already_done`. Nothing was done twice, but README.md promises the first reply without exception.
7. **Full memory stops reads of editions too, and nothing stored can be removed to free it.** With `STET_MEMORY=1G` and tables of 50,000 answers of 200 bytes, freezes were refused from about the 48th edition, even if they had no counts of their own. `GET /editions/1` was then 503 after a restart. With more memory, every edition was there. README.md says nothing of memory, or of backups.
8. **Two small things.** A comment of just U+200B passes as a dissent's comment, and the same passes as a title. `GET /editions/:number/proposals` ignores `limit` and sends them all, though README.md's "in pages" can be read as covering it.
