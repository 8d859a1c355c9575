// Makes the next edition out of reviewed proposals.
part proofs/freezing

import ./amendments { Amendment }
import ./changes { Change }
import ./codebook { Codebook }
import ./names { Code }
import ./refusals
import ./seats { Seat }
import ./state { is_carried_forward, Series, State }
import ./validity { is_valid }

// Returns the codebook that adopting these proposals gives, or fails if they can't be adopted.
pub fn next_codebook(state: State, ids: [Text]) -> Codebook {
  claim if succeeds {
    every id in ids { is_fully_reviewed(state, id) }
  }

  claim if succeeds and is_valid(state) { is_rightly_made(state, ids, result) }

  base = refusals.latest_edition(state).codebook
  adopted = ids.map(id => refusals.open_proposal(state, id).amendment)
  if amendments.first_overlap(adopted) is some(at) {
    fail refusals.about(
      409,
      "overlap",
      `Proposal {subject} overlaps one that's listed before it.`,
      ids[at],
    )
  }

  for id in ids { require_reviews(state, id) }

  next = amendments.adopt(base.value, adopted) catch refusal { fail refusals.error_for(refusal) }
  prove if is_valid(state) { is_rightly_made(state, ids, next) } by {
    prove every at, id in ids {
      validity.is_proposed(state, id, base.value, adopted[at].value)
    }

    adopting_reviewed_proposals(state, ids, base.value, adopted, next)
  }

  next
}

// What an edition promises, in terms of its list, the one before and the changes that were
// proposed.
pub spec fn is_rightly_made(state: State, ids: [Text], next: Codebook) -> Bool {
  opaque
  previous = state.editions.row(state.editions.size()) else return false
  base = previous.codebook.value
  next.is_sound()
    and next.follows(base)
    and next.succeeds_all_of(base)
    and is_agreed(state, ids, base, next)
    and carries_out(state, ids, base, next)
}

// No category is made, renamed, retired or recounted without a review for its community. If it's
// retired or recounted, there's one from the owner of each series that has it too.
spec fn is_agreed(state: State, ids: [Text], base: Codebook, next: Codebook) -> Bool {
  (every code, category in next.categories {
    base.categories.get(code)?.name == category.name
      or was_heard(state, ids, :adviser(category.community))
  })
    and every code, category in base.categories {
      if amendments.is_recounted(base, next, code) {
        was_heard(state, ids, :adviser(category.community)) and every series_code: Code {
          if state.series.row(series_code) is some(series) and series.categories.has(code) {
            was_heard(state, ids, :owner(series_code))
          }
        }
      }
    }
}

spec fn was_heard(state: State, ids: [Text], seat: Seat) -> Bool {
  any id in ids {
    state.proposals.row(id) is some(proposal) and seats.is_reviewed(state, id, proposal, seat)
  }
}

// Each split and merge is recorded in its categories' origins, and renamings alone move nothing.
spec fn carries_out(state: State, ids: [Text], base: Codebook, next: Codebook) -> Bool {
  (every id in ids {
    every change in changes_of(state, id) { change.is_recorded_in(next) }
  })
    and if ids.all(id => changes.are_renamings(changes_of(state, id))) { next.is_renaming_of(base) }
}

spec fn changes_of(state: State, id: Text) -> [Change] {
  proposal = state.proposals.row(id) else return []
  proposal.changes.value
}

pub spec fn is_fully_reviewed(state: State, id: Text) -> Bool {
  state.proposals.row(id) is some(proposal) and every seat: Seat {
    if seats.is_required(state, proposal.amendment.value, seat) {
      seats.is_reviewed(state, id, proposal, seat)
    }
  }
}

fn require_reviews(state: State, id: Text) {
  claim if succeeds { is_fully_reviewed(state, id) }

  awaited = seats.awaited(state, id, refusals.open_proposal(state, id))
  if awaited.first() is some(seat) {
    fail refusals.about(
      409,
      "not_reviewed",
      `A review is missing: {subject}.`,
      "{seat.label()}, for proposal {id}",
    )
  }
}

// Moves each series on to the categories that came from its own, so that its owner is asked about
// later changes to those too.
pub fn carry_series_forward(edit state: State, codebook: Codebook) {
  claim identical(state, State { ..old state, series: state.series })
  claim every code: Code {
    if (old state).series.row(code) is some(series) {
      state.series.row(code) is some(moved) and is_carried_forward(series, moved, codebook)
    }
  }

  claim every code: Code {
    state.series.row(code) is none or (old state).series.row(code) is not none
  }

  spec before = state.series
  rows = state.series.all().to_list()
  for done, (code, series) in rows {
    invariant every at in 0..done {
      state.series.row(rows[at].0) is some(moved)
        and is_carried_forward(rows[at].1, moved, codebook)
    }

    invariant every at in done..rows.size {
      state.series.row(rows[at].0) is some(waiting) and identical(waiting, rows[at].1)
    }

    categories = successors(series.categories.value, codebook)
    if categories == series.categories.value { continue }
    state.series.put(code, Series { ..series, categories: Frozen.of(categories) })
  }
}

fn successors(categories: Set<Code>, codebook: Codebook) -> Set<Code> {
  claim every code: Code {
    result.has(code)
      == (codebook.categories.get(code) is some(category)
        and category.origins.any(origin => categories.has(origin)))
  }

  var found = Set<Code>()
  for code, category in codebook.categories {
    if category.origins.any(origin => categories.has(origin)) { found.add(code) }
  }

  found
}
