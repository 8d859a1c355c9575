// Comparing counts across frozen editions.
import error
import json { Json }
import server/http { Request, SignedIn }
import server/verbs { Verbs }
import ./access
import ./as_of { AsOf }
import ./comparisons { Comparison }
import ./history
import ./names { Code }
import ./queries { parameters_of }
import ./results { Results }
import ./state { database, State }

const compare_route = "GET /comparison"
const history_route = "GET /editions/:number/categories/:code/history"

pub const query_parameters = parameters_of<Span>(compare_route)
  + parameters_of<AsOf>(compare_route)
  + parameters_of<AsOf>(history_route)

pub fn add_routes(edit router: http.Router<Text>) {
  // The memory is for the largest lists, with all of their answers replaced in each edition.
  router.with(http.Options { cpu: 10s, memory: 2 << 30 }, group => {
    group.read(compare_route, compare)
    group.read(history_route, show_history)
  })
}

const max_editions_compared = 20

data Span is http.Query { from: Int, to: Int }

fn compare(caller: SignedIn<Text>, request: Request, span: Span, wanted: AsOf) -> Comparison {
  database.read(request, state => {
    access.require_reader(state, caller.id, caller.role)
    editions = editions_in(state, span.from, span.to, wanted.last_release(state))
    if editions.size > max_editions_compared {
      fail error.bad_request("compare at most {max_editions_compared} editions at once")
    }

    comparisons.across(span.from, editions)
  })
}

fn editions_in(state: State, first: Int, last: Int, as_of: Int) -> List<Results> {
  if not state.editions.has(first) or not state.editions.has(last) { fail error.not_found() }
  if first > last { fail error.bad_request("from can't be after to") }
  results.of_editions(state, first, last, as_of)
}

// `count` and `unresolved` are null where the category has no count. Otherwise it's made up of
// `categories` and `unresolved`.
data PastCount {
  edition: Int,
  counts_from: Int,
  release: Int,
  categories: List<Code>,
  unresolved: Int?,
  count: Int?,
}

PastCount is Json { writes_null = true }
data History is Json { history: List<PastCount> }

fn show_history(
  caller: SignedIn<Text>,
  request: Request,
  number: Int,
  code: Code,
  wanted: AsOf,
) -> History {
  database.read(request, state => {
    access.require_reader(state, caller.id, caller.role)
    editions = editions_in(state, 1, number, wanted.last_release(state))
    if not editions[number - 1].codebook.categories.has(code) { fail error.not_found() }
    figures = history.figures(editions, code)
    History {
      history: List.filled_by(number, at => PastCount {
        edition: at + 1,
        counts_from: editions[at].counts_from,
        release: editions[at].release,
        categories: figures[at]?.categories else [],
        unresolved: figures[at]?.unresolved,
        count: figures[at]?.count,
      }),
    }
  })
}
