// Whose reviews a proposal needs, and which of those it still lacks.
import ./access
import ./amendments { Amendment }
import ./names { Code }
import ./state { Proposal, State }

// A capacity in which somebody reviews: for a community, for a series or as a linguist.
pub type Seat = linguist | adviser(Code) | owner(Code)

pub fn Seat.label(self) -> Text {
  match self {
    :linguist => "linguist"
    :adviser(community) => "adviser:{community}"
    :owner(series) => "owner:{series}"
  }
}

pub spec fn is_required(state: State, amendment: Amendment, seat: Seat) -> Bool {
  match seat {
    :linguist => true
    :adviser(community) => amendment.communities.has(community)
    :owner(code) => state.series.row(code) is some(series)
      and any category in amendment.recounted { series.categories.has(category) }
  }
}

// A dissent is a review too. A review stops counting if its author loses the seat, so that one who
// was appointed by mistake can't speak for a community.
pub spec fn is_reviewed(state: State, id: Text, proposal: Proposal, seat: Seat) -> Bool {
  any review_id: Text { counts_for(state, (id, review_id), proposal, seat) }
}

spec fn counts_for(state: State, key: (Text, Text), proposal: Proposal, seat: Seat) -> Bool {
  state.reviews.row(key) is some(review)
    and review.seats.has(seat)
    and access.holds(state, review.reviewer_id, proposal, seat)
}

pub fn required(state: State, amendment: Amendment) -> List<Seat> {
  claim every seat: Seat { result.has(seat) == is_required(state, amendment, seat) }

  advisers = amendment.communities.keys().sorted().map(community => Seat.adviser(community))
  owners = affected_series(state, amendment).map(code => Seat.owner(code))
  [Seat.linguist] + advisers + owners
}

fn affected_series(state: State, amendment: Amendment) -> List<Code> {
  claim every code: Code {
    result.has(code) == is_required(state, amendment, :owner(code))
  }

  state.series.all().keys().filter(code => {
    state.series.get(code) is some(series) and series.categories.has_any(amendment.recounted)
  })
}

pub fn awaited(state: State, id: Text, proposal: Proposal) -> List<Seat> {
  claim every seat: Seat {
    result.has(seat)
      == (is_required(state, proposal.amendment.value, seat)
        and not is_reviewed(state, id, proposal, seat))
  }

  reviewed = reviewed_seats(state, id, proposal)
  required(state, proposal.amendment.value).filter(seat => not reviewed.has(seat))
}

fn reviewed_seats(state: State, id: Text, proposal: Proposal) -> Set<Seat> {
  claim every seat: Seat { result.has(seat) == is_reviewed(state, id, proposal, seat) }

  keys = state.reviews.all().under(id).keys()
  prove every key in keys { key == (id, key.1) }
  prove every review_id: Text {
    state.reviews.row((id, review_id)) is none or keys.has((id, review_id))
  }

  var reviewed = Set<Seat>()
  for done, key in keys {
    invariant every seat: Seat {
      reviewed.has(seat)
        == any earlier in 0..done { counts_for(state, keys[earlier], proposal, seat) }
    }

    reviewed.extend(seats_filled(state, key, proposal))
  }

  reviewed
}

fn seats_filled(state: State, key: (Text, Text), proposal: Proposal) -> List<Seat> {
  claim every seat: Seat { result.has(seat) == counts_for(state, key, proposal, seat) }

  review = state.reviews.get(key) else panic("the key came from this table")
  review.seats.filter(seat => access.holds(state, review.reviewer_id, proposal, seat))
}
