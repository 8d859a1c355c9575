// What's true of all the stored rows. It's proved of a new store and of every change, and nothing
// tests it as the server runs.
import ./amendments { Amendment }
import ./changes { Change }
import ./codebook { Codebook }
import ./state { Proposal, State }
import ./names

// Editions are numbered from 1 and have sound lists, and each proposal is faithful.
pub spec fn is_valid(state: State) -> Bool {
  (every number: Int {
    (state.editions.row(number) is not none) == (1 <= number <= state.editions.size())
  })
    and (every number: Int {
      if state.editions.row(number) is some(edition) { edition.codebook.is_sound() }
    })
    and every id: Text {
      if state.proposals.row(id) is some(proposal) { has_faithful_base(state, proposal) }
    }
}

pub spec fn has_faithful_base(state: State, proposal: Proposal) -> Bool {
  proposal.edition > 1
    and state.editions.row(proposal.edition - 1) is some(base)
    and is_faithful(proposal.amendment.value, base.codebook.value, proposal.changes)
}

// Releases are numbered from 1, and each edition holds the last table that came with a freeze or
// the baseline.
pub spec fn has_valid_tables(state: State) -> Bool {
  (every number: Int {
    (state.releases.row(number) is not none) == (1 <= number <= state.releases.size())
  })
    and every number: Int {
      if state.editions.row(number) is some(edition) {
        edition.counts_from <= number
          and state.editions.row(edition.counts_from) is some(owner)
          and identical(owner.tally, edition.tally)
          and every since in edition.counts_from..=number {
            state.editions.row(since)?.counts_from == edition.counts_from
          }
      }
    }
}

pub proof fn a_new_state_is_valid() { claim is_valid(State {}) and has_valid_tables(State {}) }

// Reviewers read a proposal's `changes`, but its `amendment` decides who they are and what's
// adopted. It was worked out before the write, from a codebook that's equal to the stored one.
pub spec fn is_faithful(
  amendment: Amendment,
  base: Codebook,
  proposed: Frozen<List<Change>>,
) -> Bool {
  opaque
  any seen: Codebook { seen == base and is_worked_out(amendment, seen, proposed) }
}

pub spec fn is_worked_out(
  amendment: Amendment,
  base: Codebook,
  proposed: Frozen<List<Change>>,
) -> Bool {
  changes.amend(base, proposed.value) returns _
    and if changes.amend(base, proposed.value) returns amended {
      amendment.is_between(base, amended)
    }
}

pub spec fn is_proposed(state: State, id: Text, base: Codebook, amendment: Amendment) -> Bool {
  state.proposals.row(id) is some(proposal)
    and identical(proposal.amendment.value, amendment)
    and is_faithful(amendment, base, proposal.changes)
}

pub proof fn a_proposal_fits(state: State, id: Text, base: Codebook, amendment: Amendment) {
  require base.is_sound(), is_proposed(state, id, base, amendment)
  claim amendment.fits(base)

  proposal = state.proposals.row(id) else return
  prove every seen: Codebook {
    if seen == base and is_worked_out(amendment, seen, proposal.changes) { amendment.fits(base) }
  } by {
    prove seen.is_sound()
    if changes.amend(seen, proposal.changes.value) returns amended {
      amendments.an_amendment_fits_its_base(amendment, seen, amended)
    }

    amendments.fits_an_equal_codebook(amendment, seen, base)
  }
}

pub proof fn renamings_only_rename(
  amendment: Amendment,
  base: Codebook,
  proposed: Frozen<List<Change>>,
) {
  require is_faithful(amendment, base, proposed), changes.are_renamings(proposed.value)
  claim amendment.only_renames(base)

  prove every seen: Codebook {
    if seen == base and is_worked_out(amendment, seen, proposed) { amendment.only_renames(base) }
  } by {
    prove every code: names.Code { seen.categories.has(code) == base.categories.has(code) }
    if changes.amend(seen, proposed.value) returns amended {
      prove amendment.is_difference(seen, amended) and identical(amended.listings, seen.listings)
    }
  }
}

pub proof fn changes_are_recorded(
  amendment: Amendment,
  base: Codebook,
  proposed: Frozen<List<Change>>,
  next: Codebook,
) {
  require is_faithful(amendment, base, proposed), amendment.is_made_in(next)
  claim every change in proposed.value { change.is_recorded_in(next) }

  prove every seen: Codebook {
    if is_worked_out(amendment, seen, proposed) {
      every change in proposed.value { change.is_recorded_in(next) }
    }
  } by {
    if changes.amend(seen, proposed.value) returns amended {
      prove every change in proposed.value { change.is_recorded_in(next) } by {
        amendments.stays_recorded(amendment, seen, amended, next, change)
      }
    }
  }
}
