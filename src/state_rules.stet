// The rules that every change to the stored data has to follow, by how each is enforced. A proof
// covers every route, including any that's added later. A check runs at each write, and a write
// that fails gets 500. The routes refuse first, in their own words, so that's in case of a bug.
part of state

pub State is saved_state.Stored {
  keeps_members = true

  fn rules(before: State, after: State, edit tx: Tx) {
    prove_and_check(before, after, edit tx)

    // These are only proved, since reading every row or working an amendment out again would hold
    // up other writers. They also make this function pass the proofs above on to each route.
    if not tx.skips_proof {
      proved require adopts_only_reviewed_proposals(before, after)
      proved require if validity.is_valid(before) { validity.is_valid(after) }
      proved require if validity.is_valid(before) { makes_editions_rightly(before, after) }
      proved require if validity.is_valid(before) and validity.has_valid_tables(before) {
        validity.has_valid_tables(after)
      }

      proved require if validity.has_valid_tables(before) { keeps_what_was_shown(before, after) }
    }

    only_check_contents(before, after, edit tx)
    only_check_writer(before, after, edit tx)
  }
}

// These rules are both proved and checked.
fn prove_and_check(before: State, after: State, edit tx: Tx) {
  editions_are_fixed = tx.keeps_rule(
    "a frozen edition never changes",
    after.editions.all_old_rows(before.editions, _ => false),
  )
  proved require editions_are_fixed

  proposals_are_fixed = tx.keeps_rule(
    "a proposal never changes",
    after.proposals.all_old_rows(before.proposals, _ => false),
  )
  proved require proposals_are_fixed

  reviews_are_fixed = tx.keeps_rule(
    "a review is never edited or removed",
    after.reviews.all_old_rows(before.reviews, _ => false),
  )
  proved require reviews_are_fixed

  releases_are_fixed = tx.keeps_rule(
    "a release is never changed or removed",
    after.releases.all_old_rows(before.releases, _ => false),
  )
  proved require releases_are_fixed

  release_comes_alone = tx.keeps_rule(
    "a release changes nothing else that's stored",
    after.releases.all_changes(before.releases, (_, _, _) => only_releases_differ(before, after)),
  )
  proved require release_comes_alone

  series_follow_a_freeze = tx.keeps_rule(
    "a freeze moves each series on to the categories that came from its own",
    after.editions.all_changes(before.editions, (number, _, frozen) => {
      number == 1 or (frozen is some(edition) and all_series_follow(before, after, edition))
    }),
  )
  proved require series_follow_a_freeze

  // Every later category comes from one of these, and each of those that retires has a successor.
  baseline_has_a_category = tx.keeps_rule(
    "the first edition has a category",
    after.editions.all_changes(before.editions, (number, _, frozen) => {
      number != 1 or (frozen is some(edition) and edition.codebook.categories.size > 0)
    }),
  )
  proved require baseline_has_a_category

  new_text_is_visible = tx.keeps_rule(
    "no new title, reason, comment or series' name is blank",
    adds_no_blank_text(before, after),
  )
  proved require new_text_is_visible
}

fn only_releases_differ(before: State, after: State) -> Bool {
  // A new table won't compile until it's listed here.
  State {
    panel,
    editions,
    proposals,
    withdrawals,
    series,
    reviews,
    releases: _,
    admin_password_hash,
  } = after

  panel.all_changes(before.panel, (_, _, _) => false)
    and editions.all_changes(before.editions, (_, _, _) => false)
    and proposals.all_changes(before.proposals, (_, _, _) => false)
    and withdrawals.all_changes(before.withdrawals, (_, _, _) => false)
    and series.all_changes(before.series, (_, _, _) => false)
    and reviews.all_changes(before.reviews, (_, _, _) => false)
    and admin_password_hash == before.admin_password_hash
}

// This looks at every series, since one that's left with a retired category loses its say too.
fn all_series_follow(before: State, after: State, edition: Edition) -> Bool {
  before.series.all().to_list().all(((code, was)) => {
    after.series.get(code) is some(moved) and is_carried_forward(was, moved, edition.codebook.value)
  })
}

// Older rows may have such text, and a freeze has to be able to carry such a series forward.
fn adds_no_blank_text(before: State, after: State) -> Bool {
  State { editions, releases, proposals, series, reviews, .. } = after
  editions.all_new_values(before.editions, row => row.title, text => has_visible_char(text))
    and releases.all_new_values(before.releases, row => row.title, text => has_visible_char(text))
    and proposals.all_new_values(before.proposals, row => row.title, text => has_visible_char(text))
    and proposals.all_new_values(
      before.proposals,
      row => row.reason,
      text => has_visible_char(text),
    )
    and series.all_new_values(before.series, row => row.name, text => has_visible_char(text))
    and reviews.all_new_values(
      before.reviews,
      row => row.comment,
      comment => if comment is some(text) { has_visible_char(text) } else { true },
    )
}

spec fn adopts_only_reviewed_proposals(before: State, after: State) -> Bool {
  every number: Int {
    if before.editions.row(number) is none and after.editions.row(number) is some(edition) {
      every id in edition.adopted { freezing.is_fully_reviewed(before, id) }
    }
  }
}

// A valid proposal's amendment is the one for its changes, so each new edition keeps its promises.
spec fn makes_editions_rightly(before: State, after: State) -> Bool {
  every number: Int {
    if number > 1
        and before.editions.row(number) is none
        and after.editions.row(number) is some(edition) {
      number == before.editions.size() + 1
        and freezing.is_rightly_made(before, edition.adopted, edition.codebook.value)
    }
  }
}

// Whatever an edition showed as of some release, it always will.
spec fn keeps_what_was_shown(before: State, after: State) -> Bool {
  every number: Int {
    every as_of in 0..=before.releases.size() {
      every shown: Results {
        if shown.are_shown(before, number, as_of) { shown.are_shown(after, number, as_of) }
      }
    }
  }
}

// These rules are only checked. They say what a new row has to hold.
fn only_check_contents(before: State, after: State, edit tx: Tx) {
  tx.guard_rule(
    "an edition differs from the last one only by fully reviewed proposals",
    after.editions.all_changes(before.editions, (number, _, frozen) => {
      frozen is some(edition) and (number == 1 or before.leads_to(edition))
    }),
  )

  tx.guard_rule(
    "a review records the newest release",
    after.reviews.all_changes(
      before.reviews,
      (_, _, review) => review?.as_of == before.newest_release(),
    ),
  )
}

fn State.leads_to(self, edition: Edition) -> Bool {
  codebook = freezing.next_codebook(self, edition.adopted) catch _ { return false }
  codebook == edition.codebook.value
}

// These rules are only checked too. They say who may make each change, and when.
fn only_check_writer(before: State, after: State, edit tx: Tx) {
  State { panel, editions, proposals, withdrawals, series, reviews, releases, .. } = after
  is_admin = tx.role >= admin_role
  tx.guard_rule(
    "only the admin appoints the panel",
    panel.all_changes(before.panel, (_, _, _) => is_admin),
  )

  is_freezing = editions.has(before.next_edition())
  tx.guard_rule(
    "only the admin says which series there are, and who owns them",
    series.all_changes(before.series, (_, old_series, new_series) => {
      is_admin or (is_freezing and old_series?.owner_id == new_series?.owner_id)
    }),
  )

  is_statistician = before.panel.get(tx.user_id)?.is_statistician == true
  tx.guard_rule(
    "a statistician freezes each edition, in order",
    editions.all_changes(
      before.editions,
      (number, _, _) => is_statistician and number == before.next_edition(),
    ),
  )

  tx.guard_rule(
    "a statistician loads each release in their own name, in order, for a frozen edition",
    releases.all_changes(before.releases, (number, _, loaded) => {
      is_statistician
        and number == before.newest_release() + 1
        and loaded is some(release)
        and before.panel.get(tx.user_id)?.name == release.loaded_by
        and before.editions.has(release.edition)
    }),
  )

  tx.guard_rule(
    "a statistician submits a proposal in their own name, for the next edition",
    proposals.all_changes(before.proposals, (_, _, proposal) => {
      is_statistician
        and proposal?.author_id == tx.user_id
        and proposal?.edition == before.next_edition()
    }),
  )

  tx.guard_rule(
    "only its author withdraws a proposal, while it's open",
    withdrawals.all_changes(before.withdrawals, (id, _, _) => {
      before.status(id) == :open and before.proposals.get(id)?.author_id == tx.user_id
    }),
  )

  tx.guard_rule(
    "people review an open proposal in their own name, and in seats that they hold",
    reviews.all_changes(before.reviews, ((id, _), _, added) => {
      added is some(review)
        and review.reviewer_id == tx.user_id
        and before.status(id) == :open
        and before.proposals.get(id) is some(proposal)
        and review.edition == proposal.edition  // or a dissent would be missing from its edition
        and review.seats.all(seat => access.holds(before, tx.user_id, proposal, seat))
    }),
  )
}
