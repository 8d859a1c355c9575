// Makes the next edition out of reviewed proposals.
import ./amendments
import ./codebook { Codebook }
import ./names { Code }
import ./refusals
import ./seats { Seat }
import ./state { Series, State }
import ./validity { is_valid }

// Returns the codebook that adopting these proposals gives, or fails if they can't be adopted.
pub fn next_codebook(state: State, ids: [Text]) -> Codebook {
  claim if succeeds {
    every id in ids { is_fully_reviewed(state, id) }
  }

  claim if succeeds and is_valid(state) { result.is_sound() }

  base = refusals.latest_edition(state).codebook
  adopted = ids.map(id => refusals.open_proposal(state, id).amendment)
  if amendments.first_overlap(adopted) is some(at) {
    fail refusals.about(
      409,
      "overlap",
      `Proposal {subject} overlaps one that's listed before it.`,
      ids[at],
    )
  }

  for id in ids { require_reviews(state, id) }

  next = amendments.adopt(base.value, adopted) catch refusal { fail refusals.error_for(refusal) }
  prove if is_valid(state) { next.is_sound() } by {
    prove every at, id in ids {
      validity.is_proposed(state, id, base.value, adopted[at].value)
    }

    prove every at, id in ids { adopted[at].fits(base.value) } by {
      validity.a_proposal_fits(state, id, base.value, adopted[at].value)
    }

    amendments.fitting_amendments_are_apart(base.value, adopted)
    amendments.adopting_together(base.value, adopted, next)
  }

  next
}

pub spec fn is_fully_reviewed(state: State, id: Text) -> Bool {
  state.proposals.row(id) is some(proposal) and every seat: Seat {
    if seats.is_required(state, proposal.amendment.value, seat) {
      seats.is_reviewed(state, id, proposal, seat)
    }
  }
}

fn require_reviews(state: State, id: Text) {
  claim if succeeds { is_fully_reviewed(state, id) }

  awaited = seats.awaited(state, id, refusals.open_proposal(state, id))
  if awaited.first() is some(seat) {
    fail refusals.about(
      409,
      "not_reviewed",
      `A review is missing: {subject}.`,
      "{seat.label()}, for proposal {id}",
    )
  }
}

// Moves each series on to the categories that came from its own, so that its owner is asked about
// later changes to those too.
pub fn carry_series_forward(edit state: State, codebook: Codebook) {
  var successors = Map<Code, List<Code>>()
  for code, category in codebook.categories {
    for origin in category.origins { successors.get_or_insert(origin, []).push(code) }
  }

  for (code, series) in state.series.all().to_list() {
    if series.categories.all(category => codebook.categories.has(category)) { continue }
    categories = Set.of(series.categories.keys().flat_map(category => successors[category]))
    state.series.put(code, Series { ..series, categories: Frozen.of(categories) })
  }
}
