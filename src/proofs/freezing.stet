// Why an edition that's made from faithful, reviewed proposals keeps its promises.
part of freezing

proof fn adopting_reviewed_proposals(
  state: State,
  ids: [Text],
  base: Codebook,
  adopted: [Frozen<Amendment>],
  next: Codebook,
) {
  require ids.size == adopted.size, base.is_sound(), amendments.none_overlap(adopted)
  require every at, id in ids {
    validity.is_proposed(state, id, base, adopted[at].value) and is_fully_reviewed(state, id)
  }

  require if amendments.are_apart(adopted) { amendments.is_adoption(base, adopted, next) }
  claim next.is_sound() and next.follows(base) and next.succeeds_all_of(base)
  claim is_agreed(state, ids, base, next)
  claim carries_out(state, ids, base, next)

  prove every at, amendment in adopted { amendment.fits(base) } by {
    validity.a_proposal_fits(state, ids[at], base, amendment.value)
  }

  amendments.fitting_amendments_are_apart(base, adopted)
  amendments.adopting_together(base, adopted, next)
  prove every at, amendment in adopted {
    every seat: Seat {
      if seats.is_required(state, amendment.value, seat) { was_heard(state, ids, seat) }
    }
  } by {
    prove is_fully_reviewed(state, ids[at])
  }

  prove every at, id in ids {
    every change in changes_of(state, id) { change.is_recorded_in(next) }
  } by {
    if state.proposals.row(id) is some(proposal) {
      validity.changes_are_recorded(adopted[at].value, base, proposal.changes, next)
    }
  }

  if ids.all(id => changes.are_renamings(changes_of(state, id))) {
    prove every at, amendment in adopted { amendment.only_renames(base) } by {
      if state.proposals.row(ids[at]) is some(proposal) {
        validity.renamings_only_rename(amendment.value, base, proposal.changes)
      }
    }

    amendments.adopting_renamings(base, adopted, next)
  }
}
