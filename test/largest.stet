// Takes the largest list, table and series that the service allows through a merge and a split, on
// the built server, with as many releases as an edition may have, and checks that they all outlast
// a kill.
import exec
import json { Json }
import web
import ./built_server { call, sign_in, start }

const category_count = 10_000
const answers_each = 5
const series_count = 100
const release_count = 20
const largest_count = 10_000_000_000
const total = category_count * answers_each * largest_count

data Definition is Json { code: Text, name: Text, community: Text, answers: List<Text> }
data Row is Json { answer: Text, count: Int }
data PastTotal is Json { count: Int }

fn code(edition: Int, number: Int) -> Text { "{edition}-{number}-".pad_end(32, fill: 'c') }
fn answer(number: Int) -> Text { "{number}'".pad_end(200, fill: 'a') }

fn definitions(edition: Int) -> List<Definition> {
  List.filled_by(category_count, number => Definition {
    code: code(edition, number),
    name: answer(number * answers_each),
    community: "all",
    answers: List.filled_by(answers_each, at => answer(number * answers_each + at)),
  })
}

// Each row has another apostrophe than the list does, so every one has to be made plain.
fn rows(count: Int = largest_count) -> List<Row> {
  List.filled_by(category_count * answers_each, number => Row {
    answer: answer(number).replace("'", "`"),
    count,
  })
}

// Proposes one change, checks its report, and has it reviewed and frozen.
fn amend(stan: web.Client, ada: web.Client, edition: Int, change: Str) {
  proposal = `{"title":"Largest","reason":"A test.","changes":[` + change + "]}"
  id = copy call(stan, "POST", "/proposals", proposal).at("id").text()
  impact = call(ada, "GET", "/proposals/{id}/impact")
  if impact.at("after").at("in_categories").int() != total { panic("the report loses people") }

  _ = call(ada, "POST", "/proposals/{id}/reviews", `{"verdict":"approve"}`)
  freeze = json.object().put("title", "Next").put("adopt", [id]).put("counts", rows()).finish()
  _ = call(stan, "POST", "/editions/{edition}/freeze", freeze)
}

// Whatever the freezes have made of a series, the admin can send it back with another owner.
fn hand_over_series(admin: web.Client, owner: Str) {
  for shown in call(admin, "GET", "/series").at("series").items() {
    categories = shown.at("categories").decode<List<Text>>()
    series = json.object().put("name", "Series").put("owner", owner).put("categories", categories)
    saved = call(admin, "PUT", "/series/{shown.at("code").text()}", series.finish())
    if saved.at("categories").decode<List<Text>>() != categories { panic("a series has changed") }
  }
}

// Each release has one person fewer for every answer, so it revises every category.
fn total_as_of(release: Int) -> Int { total - release * category_count * answers_each }

fn load_releases(stan: web.Client) {
  for release in 1..=release_count {
    table = json.object().put("title", "Results").put("counts", rows(largest_count - release))
    _ = call(stan, "POST", "/editions/3/releases", table.finish())
  }
}

// Edition 4 borrows the tables that were released for edition 3.
fn check_releases(ada: web.Client) {
  listed = call(ada, "GET", "/releases")
  for release in [1, release_count] {
    report = call(ada, "GET", "/releases/{release}")
    totals = [
      listed.at("releases").item(release - 1).at("total").int(),
      report.at("after").at("in_categories").int(),
      call(ada, "GET", "/editions/4?as_of={release}").at("total").int(),
    ]

    if totals.any(shown => shown != total_as_of(release)) { panic("a release has changed") }
    if report.at("revisions").decode<List<json.RawJson>>().size != category_count {
      panic("a revision is missing")
    }
  }

  compared = call(ada, "GET", "/comparison?from=1&to=4")
  if compared.at("editions").item(3).at("total").int() != total_as_of(release_count) {
    panic("the newest release isn't shown")
  }
}

// The series has every part of the split, so it holds everyone in each edition.
fn check_series_history(ada: web.Client) {
  history = call(ada, "GET", "/series/s0/history").at("history").decode<List<PastTotal>>()
  released = total_as_of(release_count)
  if history.map(past => past.count) != [total, total, released, released] {
    panic("the series doesn't hold everyone")
  }
}

fn main() {
  var server = start()
  (admin, stan, ada) =
    (sign_in("/login", "admin"), sign_in("/join", "stan"), sign_in("/join", "ada"))
  _ = call(admin, "PUT", "/panel/stan", `{"statistician":true}`)
  _ = call(admin, "PUT", "/panel/ada", `{"linguist":true,"advises":["all"]}`)

  baseline =
    json.object().put("title", "First").put("categories", definitions(1)).put("counts", rows())
  _ = call(stan, "POST", "/baseline", baseline.finish())
  series = json.object()
    .put("name", "Series")
    .put("owner", "ada")
    .put("categories", List.filled_by(category_count, number => code(1, number)))
    .finish()
  for number in 0..series_count { _ = call(admin, "PUT", "/series/s{number}", series) }

  merge = json.object()
    .put("kind", "merge")
    .put("codes", List.filled_by(category_count, number => code(1, number)))
    .object("into", json.object().put("code", "all").put("name", "All").put("community", "all"))
  amend(stan, ada, 2, merge.finish())
  amend(
    stan,
    ada,
    3,
    json.object().put("kind", "split").put("code", "all").put("into", definitions(3)).finish(),
  )

  // Every series now has every category, which is the most that a freeze's rules have to check.
  _ = call(stan, "POST", "/editions/4/freeze", `{"title":"Unchanged","adopt":[]}`)
  hand_over_series(admin, "stan")
  load_releases(stan)

  _ = exec.stop(server, :kill, 0s)
  server = start()
  check_releases(ada)
  check_series_history(ada)
  if call(ada, "GET", "/editions/3?as_of=0").at("total").int() != total {
    panic("the total has changed")
  }

  compared = call(ada, "GET", "/comparison?from=1&to=3&as_of=0")
  for counted in compared.at("groups").item(0).at("counts").items() {
    if counted.at("count").int() != total { panic("the group doesn't hold everyone") }
  }

  history = call(ada, "GET", "/editions/3/categories/{code(3, 0)}/history")
  if history.at("history").item(1).at("count").opt_int() is not none {
    panic("a count is invented")
  }

  merged = call(ada, "GET", "/editions/2/categories/all/history")
  for past in merged.at("history").items() {
    if (past.at("count").int(), past.at("unresolved").int()) != (total, 0) {
      panic("the merged category doesn't hold everyone")
    }
  }

  if exec.stop(server, :term, 10s) is not :exited(0) { panic("the server didn't stop cleanly") }
}
