// Refuses a read whose query has a parameter that its route doesn't take. The library would ignore
// it, so a misspelled `as_of` would pass new figures off as old ones.
import format
import url
import server/http { Arrived, OrderSteps, Response }
import ./access
import ./refusals
import ./state { database }

// A query parameter that's taken by the GET with this path pattern.
pub data Parameter { pattern: Text, name: Text }

// The parameters that a route takes because its handler has an input of the type Q.
pub fn parameters_of<Q: http.Query>(route: Str) -> List<Parameter> {
  pattern = route.strip_prefix("GET ") else panic("only a GET's query is checked")
  format.names_of<Q, http.InQuery>().map(name => Parameter { pattern, name })
}

// Every request but a health check comes through here, ahead of its route.
pub data Strict { taken: List<Parameter> }

pub Strict is http.Order<Text> {
  fn answer(self, edit arrived: Arrived<Text>, steps: OrderSteps<Text>) -> Response {
    arrived.require_path()
    route = arrived.require_route()
    unknown = @not_taken(arrived.pattern(route), arrived.request().target())
    if route.writes or unknown.is_empty() { return arrived.run(steps, route) }

    // Someone who may not read is told that first.
    arrived.require_caller()
    if arrived.caller() is some(id) {
      access.require_reader(database.state(), id, database.members().get(id)?.role else 0)
    }

    names = unknown.join(" or ")
    fail refusals.about(400, "bad_request", `This route has no query parameter {subject}.`, names)
  }
}

fn Strict.not_taken(self, pattern: Str, target: Str) -> List<Text> {
  given = url.parse_query(target.cut('?').1 else "").map(parameter => copy parameter.name)
  given.filter(name => not @taken.any(taken => taken.pattern == pattern and taken.name == name))
}
