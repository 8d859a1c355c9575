// The stored data, and the rules that every change to it has to follow.
import server/saved_state { Tx }
import server/store
import ./access
import ./amendments { Amendment }
import ./changes { Change }
import ./codebook { Codebook }
import ./freezing
import ./names { Code, is_blank, Name, Remark }
import ./recoding { Tally }
import ./results { Results }
import ./seats { Seat }
import ./validity

// The role of the account that appoints the panel.
pub const admin_role = 1

// A member of the panel. Everyone on it may read everything, even with none of these roles.
pub data Person { name: Text, is_statistician: Bool, is_linguist: Bool, advises: Frozen<Set<Code>> }

// An edition is only stored once it's frozen. `tally` is the table that it would show if there were
// no releases, so take its counts from `results.of_edition`.
pub data Edition {
  title: Name,
  frozen_by: Text,  // their name
  frozen_at: Moment,
  codebook: Frozen<Codebook>,
  adopted: List<Text>,  // the proposals that made it from the previous edition
  tally: Frozen<Tally>,
  counts_from: Int,  // the edition that `tally` was loaded with
}

// A whole table of counts for a frozen edition.
pub data Release {
  edition: Int,
  title: Name,
  loaded_by: Text,  // their name
  loaded_at: Moment,
  tally: Frozen<Tally>,
}

pub data ReleaseIndexes { edition: store.Index<Int> }

pub ReleaseIndexes is store.Indexes<Int, Release> {
  fn add_keys(edit self, _number: Int, release: Release) { @edition.add(release.edition) }
}

// A proposal is for `edition`, and amends the one before. It can't be edited, so a review is always
// of the changes that would be adopted.
pub data Proposal {
  edition: Int,
  title: Name,
  reason: Remark,
  author_id: Text,
  author: Text,
  submitted_at: Moment,
  changes: Frozen<List<Change>>,
  amendment: Frozen<Amendment>,
}

pub data ProposalIndexes { edition: store.Index<Int> }

pub ProposalIndexes is store.Indexes<Text, Proposal> {
  fn add_keys(edit self, _id: Text, proposal: Proposal) { @edition.add(proposal.edition) }
}

// A statistical series, which publishes counts for these categories of the latest edition.
pub data Series { name: Name, owner_id: Text, owner: Text, categories: Frozen<Set<Code>> }

// Whether the series has the same owner, and just the categories that came from its old ones.
pub fn is_carried_forward(before: Series, after: Series, codebook: Codebook) -> Bool {
  (after.name, after.owner_id, after.owner) == (before.name, before.owner_id, before.owner)
    and after.categories.all(code => codebook.categories.has(code))
    and codebook.categories.all((code, category) => {
      after.categories.has(code) == category.origins.any(origin => before.categories.has(origin))
    })
}

pub type Verdict = approve | dissent

// `seats` are those that the reviewer held on the proposal at the time.
pub data Review {
  edition: Int,
  reviewer_id: Text,
  reviewer: Text,
  seats: List<Seat>,
  verdict: Verdict,
  comment: Remark?,
  given_at: Moment,
  as_of: Int = 0,  // the newest release at the time
}

pub data ReviewIndexes { reviewer: store.Index<(Text, Text)>, dissent: store.Index<Int> }

pub ReviewIndexes is store.Indexes<(Text, Text), Review> {
  fn add_keys(edit self, key: (Text, Text), review: Review) {
    @reviewer.add((key.0, review.reviewer_id))
    if review.verdict is :dissent { @dissent.add(review.edition) }
  }
}

pub type State {
  pub panel: store.Table<Text, Person> = store.Table(),     // by account id
  pub editions: store.Table<Int, Edition> = store.Table(),  // numbered from 1
  pub proposals: store.Table<Text, Proposal, store.InMemory, ProposalIndexes> = store.Table(),
  pub withdrawals: store.Table<Text, Moment> = store.Table(),  // by proposal
  pub series: store.Table<Code, Series> = store.Table(),

  // By proposal, and then in the order that they were given.
  pub reviews: store.Table<(Text, Text), Review, store.InMemory, ReviewIndexes> = store.Table(),

  // Numbered from 1, whichever editions they're for.
  pub releases: store.Table<Int, Release, store.InMemory, ReleaseIndexes> = store.Table(),

  // A hash of ADMIN_PASSWORD as it last was, by which a start knows whether it has changed.
  // server/members keeps the hash that logins use, and doesn't show it.
  pub admin_password_hash: Text? = none,
}

pub State is store.Tables

pub const database = saved_state.Database<State>.new()

pub State is saved_state.Stored {
  keeps_members = true

  // The routes refuse first, with their own messages. These are for the day that one has a bug.
  fn rules(before: State, after: State, edit tx: Tx) {
    // A new table won't compile until it's listed here.
    State {
      panel,
      editions,
      proposals,
      withdrawals,
      series,
      reviews,
      releases,
      admin_password_hash,
    } = after

    // The first ones are proved for every route, including any that's added later.
    kept_editions = tx.keeps_rule(
      "a frozen edition never changes",
      editions.all_old_rows(before.editions, _ => false),
    )
    proved require kept_editions

    kept_proposals = tx.keeps_rule(
      "a proposal never changes",
      proposals.all_old_rows(before.proposals, _ => false),
    )
    proved require kept_proposals

    kept_reviews = tx.keeps_rule(
      "a review is never edited or removed",
      reviews.all_old_rows(before.reviews, _ => false),
    )
    proved require kept_reviews

    kept_releases = tx.keeps_rule(
      "a release is never changed or removed",
      releases.all_old_rows(before.releases, _ => false),
    )
    proved require kept_releases

    kept_others = tx.keeps_rule(
      "a release changes nothing else that's stored",
      releases.all_changes(before.releases, (_, _, _) => {
        panel.all_changes(before.panel, (_, _, _) => false)
          and editions.all_changes(before.editions, (_, _, _) => false)
          and proposals.all_changes(before.proposals, (_, _, _) => false)
          and withdrawals.all_changes(before.withdrawals, (_, _, _) => false)
          and series.all_changes(before.series, (_, _, _) => false)
          and reviews.all_changes(before.reviews, (_, _, _) => false)
          and admin_password_hash == before.admin_password_hash
      }),
    )
    proved require kept_others

    // This looks at every series, since one that's left with a retired category loses its say too.
    series_follow = editions.all_changes(before.editions, (number, _, frozen) => {
      number == 1
        or (frozen is some(edition) and before.series.all().to_list().all(((code, was)) => {
          series.get(code) is some(moved) and is_carried_forward(was, moved, edition.codebook.value)
        }))
    })

    kept_series = tx.keeps_rule(
      "a freeze moves each series on to the categories that came from its own",
      series_follow,
    )
    proved require kept_series

    // Every later category comes from one of these, and each of those that retires has a successor.
    kept_first = tx.keeps_rule(
      "the first edition has a category",
      editions.all_changes(before.editions, (number, _, frozen) => {
        number != 1 or (frozen is some(edition) and edition.codebook.categories.size > 0)
      }),
    )
    proved require kept_first

    // Older rows may have such text, and a freeze has to be able to carry such a series forward.
    kept_words = tx.keeps_rule(
      "no new title, reason, comment or series' name is blank",
      editions.all_new_values(before.editions, row => row.title, text => not is_blank(text))
        and releases.all_new_values(before.releases, row => row.title, text => not is_blank(text))
        and proposals.all_new_values(before.proposals, row => row.title, text => not is_blank(text))
        and proposals.all_new_values(
          before.proposals,
          row => row.reason,
          text => not is_blank(text),
        )
        and series.all_new_values(before.series, row => row.name, text => not is_blank(text))
        and reviews.all_new_values(
          before.reviews,
          row => row.comment,
          comment => { not (comment is some(text) and is_blank(text)) },
        ),
    )
    proved require kept_words

    // No proposal is adopted without every review that it needs.
    if not tx.skips_proof {
      proved require every number: Int {
        if before.editions.row(number) is none and editions.row(number) is some(edition) {
          every id in edition.adopted { freezing.is_fully_reviewed(before, id) }
        }
      }
    }

    // A proposal's amendment is the one for its changes, so each new edition keeps its promises.
    // These aren't guarded, since working an amendment out again would hold up other writers.
    if not tx.skips_proof {
      proved require if validity.is_valid(before) { validity.is_valid(after) }
      proved require every number: Int {
        if validity.is_valid(before)
            and number > 1
            and before.editions.row(number) is none
            and editions.row(number) is some(edition) {
          number == before.editions.size() + 1
            and freezing.is_rightly_made(before, edition.adopted, edition.codebook.value)
        }
      }
    }

    // Whatever an edition showed as of some release, it always will.
    if not tx.skips_proof {
      proved require if validity.is_valid(before) and validity.has_valid_tables(before) {
        validity.has_valid_tables(after)
      }

      proved require every number: Int {
        every as_of in 0..=before.releases.size() {
          every shown: Results {
            if validity.has_valid_tables(before) and shown.are_shown(before, number, as_of) {
              shown.are_shown(after, number, as_of)
            }
          }
        }
      }
    }

    tx.guard_rule(
      "an edition differs from the last one only by fully reviewed proposals",
      editions.all_changes(before.editions, (number, _, frozen) => {
        frozen is some(edition) and (number == 1 or before.leads_to(edition))
      }),
    )

    // The rest say who may make each change.
    is_admin = tx.role >= admin_role
    tx.guard_rule(
      "only the admin appoints the panel",
      panel.all_changes(before.panel, (_, _, _) => is_admin),
    )

    is_freezing = editions.has(before.next_edition())
    tx.guard_rule(
      "only the admin says which series there are, and who owns them",
      series.all_changes(before.series, (_, old_series, new_series) => {
        is_admin or (is_freezing and old_series?.owner_id == new_series?.owner_id)
      }),
    )

    is_statistician = before.panel.get(tx.user_id)?.is_statistician == true
    tx.guard_rule(
      "a statistician freezes each edition, in order",
      editions.all_changes(
        before.editions,
        (number, _, _) => is_statistician and number == before.next_edition(),
      ),
    )

    tx.guard_rule(
      "a statistician loads each release in their own name, in order, for a frozen edition",
      releases.all_changes(before.releases, (number, _, loaded) => {
        is_statistician
          and number == before.newest_release() + 1
          and loaded is some(release)
          and before.panel.get(tx.user_id)?.name == release.loaded_by
          and before.editions.has(release.edition)
      }),
    )

    tx.guard_rule(
      "a statistician submits a proposal in their own name, for the next edition",
      proposals.all_changes(before.proposals, (_, _, proposal) => {
        is_statistician
          and proposal?.author_id == tx.user_id
          and proposal?.edition == before.next_edition()
      }),
    )

    tx.guard_rule(
      "only its author withdraws a proposal, while it's open",
      withdrawals.all_changes(before.withdrawals, (id, _, _) => {
        before.status(id) == :open and before.proposals.get(id)?.author_id == tx.user_id
      }),
    )

    tx.guard_rule(
      "people review an open proposal in their own name, and in seats that they hold",
      reviews.all_changes(before.reviews, ((id, _), _, added) => {
        added is some(review)
          and review.reviewer_id == tx.user_id
          and before.status(id) == :open
          and before.proposals.get(id) is some(proposal)
          and review.edition == proposal.edition  // or a dissent would be missing from its edition
          and review.seats.all(seat => access.holds(before, tx.user_id, proposal, seat))
      }),
    )

    tx.guard_rule(
      "a review records the newest release",
      reviews.all_changes(
        before.reviews,
        (_, _, review) => review?.as_of == before.newest_release(),
      ),
    )
  }
}

fn State.leads_to(self, edition: Edition) -> Bool {
  codebook = freezing.next_codebook(self, edition.adopted) catch _ { return false }
  codebook == edition.codebook.value
}

// The number of the edition that's being prepared.
pub fn State.next_edition(self) -> Int { @editions.size() + 1 }

pub fn State.latest_edition(self) -> Edition? { @editions.get(@next_edition() - 1) }

// The newest release's number, or 0 if there's none.
pub fn State.newest_release(self) -> Int { @releases.size() }

// A proposal has lapsed if its edition was frozen without it.
pub type Status = open | withdrawn | adopted | lapsed

pub fn State.status(self, id: Str) -> Status? {
  proposal = try @proposals.get(id)
  if @withdrawals.has(id) { return :withdrawn }
  is_adopted =
    @editions.read(proposal.edition, edition => edition.adopted.has(id)) else return :open
  if is_adopted { :adopted } else { :lapsed }
}

pub fn State.proposals_for(self, edition: Int) -> List<(Text, Proposal)> {
  @proposals.all_with_key(it => it.edition, edition).to_list()
}
