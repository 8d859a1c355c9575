// Who may do what. Anyone can make an account, but it's of no use until the admin puts it on the
// panel.
import error
import server/http { SignedIn }
import ./state { admin_role, Person, Proposal, State }

pub fn require_reader(state: State, caller: SignedIn<Text>) {
  claim succeeds == (caller.role >= admin_role or state.panel.row(caller.id) is not none)

  if caller.role < admin_role and not state.panel.has(caller.id) {
    fail error.forbidden("you aren't on the panel", code: "not_on_panel")
  }
}

pub fn statistician(state: State, id: Str) -> Person {
  claim succeeds == (state.panel.row(id) is some(person) and person.is_statistician)

  if state.panel.get(id) is some(person) and person.is_statistician { return person }
  fail error.forbidden("only a statistician may do that", code: "not_statistician")
}

pub fn require_author(id: Str, proposal: Proposal) {
  if proposal.author_id != id {
    fail error.forbidden("only its author may withdraw a proposal", code: "not_author")
  }
}
