// The statistical series that depend on the list. The admin keeps these, so that a statistician
// can't get around an owner's review by editing the series.
import error
import format { Flat }
import json { Json }
import server/http { Request, Response, SignedIn, Staff }
import server/verbs { Verbs }
import ./access
import ./bodies
import ./codebook { max_categories }
import ./names { Code, Reference, VisibleName }
import ./refusals
import ./results
import ./series_totals
import ./state { database, Series }

pub fn add_routes(edit router: http.Router<Text>) {
  router.read("GET /series", list)
  router.write("DELETE /series/:code", remove)
  router.with(http.Options { max_body: bodies.max_series_bytes }, group => {
    group.write("PUT /series/:code", register)
  })

  router.with(http.Options { cpu: 10s }, group => {
    group.read("GET /series/:code/history", show_history)
  })
}

// One freeze may have to rewrite them all, and splits can give each of them every category.
const max_series = 100

// However far a series has grown, the admin has to be able to send it back with a new owner.
type Categories = List<Code> where 1 <= it.size <= max_categories, "needs 1 to 10,000 categories"
data NewSeries is Json { name: VisibleName, owner: Reference, categories: Categories }

data SeriesView is Json { code: Code, name: Text, owner: Text, categories: List<Code> }
data SeriesList is Json { series: List<SeriesView> }

fn view(code: Code, series: Series) -> SeriesView {
  SeriesView {
    code,
    name: series.name,
    owner: series.owner,
    categories: series.categories.keys().sorted(),
  }
}

fn list(caller: SignedIn<Text>, request: Request) -> SeriesList {
  database.read(request, state => {
    access.require_reader(state, caller.id, caller.role)
    SeriesList { series: state.series.all().to_list().map(((code, series)) => view(code, series)) }
  })
}

// `count` is null before a split that the series has only some of the parts of.
data PastTotal { edition: Int, counts_from: Int, release: Int, count: Int? }
PastTotal is Json { writes_null = true }
data SeriesHistory is Json { series: Flat<SeriesView>, history: List<PastTotal> }

fn show_history(caller: SignedIn<Text>, request: Request, code: Code) -> SeriesHistory {
  database.read(request, state => {
    access.require_reader(state, caller.id, caller.role)
    series = error.found(state.series.get(code))
    editions = results.of_editions(state, 1, state.editions.size(), state.newest_release())
    totals = series_totals.totals(editions, series.categories.value)
    SeriesHistory {
      series: Flat { value: view(code, series) },
      history: List.filled_by(editions.size, at => PastTotal {
        edition: at + 1,
        counts_from: editions[at].counts_from,
        release: editions[at].release,
        count: totals[at],
      }),
    }
  })
}

fn register(admin: Staff<Text>, request: Request, code: Code, new: NewSeries) -> Response {
  database.write(request, admin, (state, tx) => {
    codebook = refusals.latest_edition(state).codebook
    if new.categories.first_where(category => not codebook.categories.has(category))
        is some(unknown) {
      fail refusals.error_for(:unknown_category(unknown))
    }

    not_on_panel = refusals.about(422, "not_on_panel", `{subject} isn't on the panel.`, new.owner)
    owner = tx.members.any_by_name(new.owner) else fail not_on_panel
    if not state.panel.has(owner.id) { fail not_on_panel }
    if state.series.size() >= max_series and not state.series.has(code) {
      fail error.conflict("there may be {max_series} series", code: "too_many")
    }

    series = Series {
      name: new.name,
      owner_id: owner.id,
      owner: owner.name,
      categories: Frozen.of(Set.of(new.categories)),
    }

    state.series.put(code, series)
    http.json_of(200, view(code, series))
  })
}

fn remove(admin: Staff<Text>, request: Request, code: Code) -> Response {
  database.write(request, admin, (state, _) => {
    if not state.series.has(code) { fail error.not_found() }
    state.series.remove(code)
    http.empty(204)
  })
}
