// Who may do what. Anyone can make an account, but it's of no use until the admin puts it on the
// panel.
import error
import ./seats { Seat }
import ./state { admin_role, Person, Proposal, State }

// `role` is that of the caller's account, which says whether they're the admin.
pub fn require_reader(state: State, id: Str, role: Int) {
  claim succeeds == (role >= admin_role or state.panel.row(id) is not none)

  if role < admin_role { _ = panelist(state, id) }
}

pub fn panelist(state: State, id: Str) -> Person {
  state.panel.get(id) else fail error.forbidden("you aren't on the panel", code: "not_on_panel")
}

pub fn statistician(state: State, id: Str) -> Person {
  claim succeeds == (state.panel.row(id) is some(person) and person.is_statistician)

  if state.panel.get(id) is some(person) and person.is_statistician { return person }
  fail error.forbidden("only a statistician may do that", code: "not_statistician")
}

pub fn require_author(id: Str, proposal: Proposal) {
  if proposal.author_id != id {
    fail error.forbidden("only its author may withdraw a proposal", code: "not_author")
  }
}

pub fn holds(state: State, id: Str, proposal: Proposal, seat: Seat) -> Bool {
  // Nobody is the linguist or an adviser for their own proposal. Its author may still answer for a
  // series that they own, since nobody else can.
  claim result
    == (state.panel.row(id) is some(person) and match seat {
      :linguist => person.is_linguist and id != proposal.author_id
      :adviser(community) => person.advises.has(community) and id != proposal.author_id
      :owner(code) => state.series.row(code) is some(series) and series.owner_id == id
    })

  person = state.panel.get(id) else return false
  if id == proposal.author_id and seat is not :owner(_) { return false }
  match seat {
    :linguist => person.is_linguist
    :adviser(community) => person.advises.has(community)
    :owner(code) => state.series.get(code)?.owner_id == id
  }
}

// Fails unless the proposal needs this person's review.
pub fn seats_held(state: State, id: Str, proposal: Proposal) -> List<Seat> {
  held =
    seats.required(state, proposal.amendment.value).filter(seat => holds(state, id, proposal, seat))
  if held.is_empty() {
    fail error.forbidden("you aren't one of this proposal's reviewers", code: "no_seat")
  }

  held
}
