// The stored data. state_rules.stet has the rules that every change to it has to follow.
part state_rules

import server/saved_state { Tx }
import server/store
import ./access
import ./amendments { Amendment }
import ./changes { Change }
import ./codebook { Codebook }
import ./freezing
import ./names { Code, has_visible_char, Name, Remark }
import ./recoding { Tally }
import ./results { Results }
import ./seats { Seat }
import ./validity

// The role of the account that appoints the panel.
pub const admin_role = 1

// A member of the panel. Everyone on it may read everything, even with none of these roles.
pub data Person { name: Text, is_statistician: Bool, is_linguist: Bool, advises: Frozen<Set<Code>> }

// An edition is only stored once it's frozen. `tally` is the table that it would show if there were
// no releases, so take its counts from `results.of_edition`.
pub data Edition {
  title: Name,
  frozen_by: Text,  // their name
  frozen_at: Moment,
  codebook: Frozen<Codebook>,
  adopted: List<Text>,  // the proposals that made it from the previous edition
  tally: Frozen<Tally>,
  counts_from: Int,  // the edition that `tally` was loaded with
}

// A whole table of counts for a frozen edition.
pub data Release {
  edition: Int,
  title: Name,
  loaded_by: Text,  // their name
  loaded_at: Moment,
  tally: Frozen<Tally>,
}

pub data ReleaseIndexes { edition: store.Index<Int> }

pub ReleaseIndexes is store.Indexes<Int, Release> {
  fn add_keys(edit self, _number: Int, release: Release) { @edition.add(release.edition) }
}

// A proposal is for `edition`, and amends the one before. It can't be edited, so a review is always
// of the changes that would be adopted.
pub data Proposal {
  edition: Int,
  title: Name,
  reason: Remark,
  author_id: Text,
  author: Text,
  submitted_at: Moment,
  changes: Frozen<List<Change>>,
  amendment: Frozen<Amendment>,
}

pub data ProposalIndexes { edition: store.Index<Int> }

pub ProposalIndexes is store.Indexes<Text, Proposal> {
  fn add_keys(edit self, _id: Text, proposal: Proposal) { @edition.add(proposal.edition) }
}

// A statistical series, which publishes counts for these categories of the latest edition.
pub data Series { name: Name, owner_id: Text, owner: Text, categories: Frozen<Set<Code>> }

// Whether the series has the same owner, and just the categories that came from its old ones.
pub fn is_carried_forward(before: Series, after: Series, codebook: Codebook) -> Bool {
  (after.name, after.owner_id, after.owner) == (before.name, before.owner_id, before.owner)
    and after.categories.all(code => codebook.categories.has(code))
    and codebook.categories.all((code, category) => {
      after.categories.has(code) == category.origins.any(origin => before.categories.has(origin))
    })
}

pub type Verdict = approve | dissent

// `seats` are those that the reviewer held on the proposal at the time.
pub data Review {
  edition: Int,
  reviewer_id: Text,
  reviewer: Text,
  seats: List<Seat>,
  verdict: Verdict,
  comment: Remark?,
  given_at: Moment,
  as_of: Int = 0,  // the newest release at the time
}

pub data ReviewIndexes { reviewer: store.Index<(Text, Text)>, dissent: store.Index<Int> }

pub ReviewIndexes is store.Indexes<(Text, Text), Review> {
  fn add_keys(edit self, key: (Text, Text), review: Review) {
    @reviewer.add((key.0, review.reviewer_id))
    if review.verdict is :dissent { @dissent.add(review.edition) }
  }
}

pub type State {
  pub panel: store.Table<Text, Person> = store.Table(),     // by account id
  pub editions: store.Table<Int, Edition> = store.Table(),  // numbered from 1
  pub proposals: store.Table<Text, Proposal, store.InMemory, ProposalIndexes> = store.Table(),
  pub withdrawals: store.Table<Text, Moment> = store.Table(),  // by proposal
  pub series: store.Table<Code, Series> = store.Table(),

  // By proposal, and then in the order that they were given.
  pub reviews: store.Table<(Text, Text), Review, store.InMemory, ReviewIndexes> = store.Table(),

  // Numbered from 1, whichever editions they're for.
  pub releases: store.Table<Int, Release, store.InMemory, ReleaseIndexes> = store.Table(),

  // A hash of ADMIN_PASSWORD as it last was, by which a start knows whether it has changed.
  // server/members keeps the hash that logins use, and doesn't show it.
  pub admin_password_hash: Text? = none,
}

pub State is store.Tables

pub const database = saved_state.Database<State>.new()

// The number of the edition that's being prepared.
pub fn State.next_edition(self) -> Int { @editions.size() + 1 }

pub fn State.latest_edition(self) -> Edition? { @editions.get(@next_edition() - 1) }

// The newest release's number, or 0 if there's none.
pub fn State.newest_release(self) -> Int { @releases.size() }

// A proposal has lapsed if its edition was frozen without it.
pub type Status = open | withdrawn | adopted | lapsed

pub fn State.status(self, id: Str) -> Status? {
  proposal = try @proposals.get(id)
  if @withdrawals.has(id) { return :withdrawn }
  is_adopted =
    @editions.read(proposal.edition, edition => edition.adopted.has(id)) else return :open
  if is_adopted { :adopted } else { :lapsed }
}

pub fn State.proposals_for(self, edition: Int) -> List<(Text, Proposal)> {
  @proposals.all_with_key(it => it.edition, edition).to_list()
}
