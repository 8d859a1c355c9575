// Refuses a read whose query has a parameter that its route doesn't take. The library would ignore
// it, so a misspelled `as_of` would pass new figures off as old ones.
import url
import server/http { Arrived, OrderSteps, Response }
import ./access
import ./refusals
import ./state { database }

// These are the fields of each route's `http.Query` inputs.
table takes(route: Str, parameter: Str) -> Bool {
  "/editions/:number"         | "as_of"                   => true
  "/editions/:number/categories/:code/history" | "as_of"  => true
  "/proposals/:id/impact"     | "as_of"                   => true
  "/comparison"               | "from" or "to" or "as_of" => true
  "/editions/:number/dissent" | "from" or "limit"         => true
  "/proposals/:id/reviews"    | "from" or "limit"         => true
  _                           | _                         => false
}

// Every request but a health check comes through here, ahead of its route.
pub data Strict {}

pub Strict is http.Order<Text> {
  fn answer(self, edit arrived: Arrived<Text>, steps: OrderSteps<Text>) -> Response {
    arrived.require_path()
    route = arrived.require_route()
    unknown = not_taken(arrived.pattern(route), arrived.request().target())
    if route.writes or unknown.is_empty() { return arrived.run(steps, route) }

    // Someone who may not read is told that first.
    arrived.require_caller()
    if arrived.caller() is some(id) {
      access.require_reader(database.state(), id, database.members().get(id)?.role else 0)
    }

    names = unknown.join(" or ")
    fail refusals.about(400, "bad_request", `This route has no query parameter {subject}.`, names)
  }
}

fn not_taken(route: Str, target: Str) -> List<Text> {
  parameters = url.parse_query(target.cut('?').1 else "")
  parameters.map(parameter => copy parameter.name).filter(name => not takes(route, name))
}
