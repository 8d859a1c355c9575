// The admin appoints the panel: its statisticians, linguists, advisers and other readers.
import error
import json { Json }
import server/http { Request, Response, SignedIn, Staff }
import server/verbs { Verbs }
import ./access
import ./names { Code }
import ./state { database, Person }

pub fn add_routes(edit router: http.Router<Text>) {
  router.read("GET /panel", list)
  router.write("PUT /panel/:name", appoint)
  router.write("DELETE /panel/:name", dismiss)
}

data Roles is Json { statistician: Bool = false, linguist: Bool = false, advises: List<Code> = [] }
data PersonView is Json { name: Text, statistician: Bool, linguist: Bool, advises: List<Code> }
data PanelView is Json { panel: List<PersonView> }

fn view(person: Person) -> PersonView {
  PersonView {
    name: person.name,
    statistician: person.is_statistician,
    linguist: person.is_linguist,
    advises: person.advises.keys(),
  }
}

fn list(caller: SignedIn<Text>, request: Request) -> PanelView {
  database.read(request, state => {
    access.require_reader(state, caller.id, caller.role)
    PanelView { panel: state.panel.all().values().map(view) }
  })
}

fn appoint(admin: Staff<Text>, request: Request, name: Str, roles: Roles) -> Response {
  database.write(request, admin, (state, tx) => {
    member = error.found(tx.members.any_by_name(name))
    person = Person {
      name: member.name,
      is_statistician: roles.statistician,
      is_linguist: roles.linguist,
      advises: Frozen.of(Set.of(roles.advises)),
    }

    state.panel.put(member.id, person)
    http.json_of(200, view(person))
  })
}

fn dismiss(admin: Staff<Text>, request: Request, name: Str) -> Response {
  database.write(request, admin, (state, tx) => {
    member = error.found(tx.members.any_by_name(name))
    if not state.panel.has(member.id) { fail error.not_found() }
    state.panel.remove(member.id)
    tx.withhold_stored_responses(member.id)
    http.empty(204)
  })
}
