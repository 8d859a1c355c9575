// What the scenes share. A scene runs the real server on a simulated network, disk and clock.
import json
import server/scenarios { Reply, TestClient, anonymous, as_user }
import ../changes { Change }
import ../codebook { Definition }
import ../main
import ../recoding { Row }
import ../samples

pub fn with_server(scene: fn()) {
  scenarios.run(main.main, settings: ["ADMIN_NAME=admin", "ADMIN_PASSWORD=admin password"], scene)
}

pub fn sign_up(name: Str) -> TestClient {
  as_user(name).with_login(anonymous().post("/join", "name={name}&password={name}+password", :form))
}

pub fn log_in(name: Str) -> TestClient {
  as_user(name)
    .with_login(anonymous().post("/login", "name={name}&password={name}+password", :form))
}

// Signs someone up, and has the admin put them on the panel.
pub fn appoint(admin: TestClient, name: Str, roles: Str) -> TestClient {
  person = sign_up(name)
  expect admin.put("/panel/{name}", roles).status() == 200
  person
}

// One adviser for every community that the tests change.
pub fn appoint_adviser(admin: TestClient) -> TestClient {
  appoint(
    admin,
    "ada",
    `{"advises":["chinese","mandarin","cantonese","sami","romanian","moldovan"]}`,
  )
}

pub fn table_of(counts: [(Str, Int)]) -> List<Row> {
  counts.map(((answer, count)) => Row { answer, count })
}

pub fn baseline_of(categories: [Definition], rows: [Row]) -> Text {
  json.object()
    .put("title", "Census 2011")
    .put("categories", categories)
    .put("counts", rows)
    .finish()
}

pub fn baseline() -> Text { baseline_of(samples.definitions(), samples.rows()) }

// The admin, a statistician and a linguist, with the first edition loaded.
pub data Office { admin: TestClient, stan: TestClient, lena: TestClient }

pub fn open_office() -> Office { open_office_with(baseline()) }

pub fn open_office_with(first_edition: Str) -> Office {
  admin = log_in("admin")
  stan = appoint(admin, "stan", `{"statistician":true}`)
  expect stan.post("/baseline", first_edition).status() == 201
  Office { admin, stan, lena: appoint(admin, "lena", `{"linguist":true}`) }
}

// A smaller list, in which Lena also advises every community.
pub fn open_welsh_office() -> Office {
  categories = [
    samples.definition("cym", "Welsh", "welsh", ["Welsh"]),
    samples.definition("eng", "English", "english", ["English"]),
    samples.definition("oth", "Other", "other", ["Cornish", "Basque"]),
  ]

  rows = table_of([("Welsh", 500), ("English", 9_000), ("Cornish", 5), ("Basque", 8)])
  office = open_office_with(baseline_of(categories, rows))
  roles = `{"linguist":true,"advises":["welsh","english","other"]}`
  expect office.admin.put("/panel/lena", roles).status() == 200
  office
}

pub fn proposal(made: List<Change>) -> Text {
  json.object()
    .put("title", "A proposal")
    .put("reason", "Speakers asked.")
    .put("changes", made)
    .finish()
}

pub fn submit(author: TestClient, made: List<Change>) -> Reply {
  author.post("/proposals", proposal(made))
}

// Returns the new proposal's id.
pub fn propose(author: TestClient, made: List<Change>) -> Text {
  submit(author, made).text_at("id")
}

pub fn approve(reviewer: TestClient, id: Str) -> Reply {
  reviewer.post("/proposals/{id}/reviews", `{"verdict":"approve"}`)
}

pub fn dissent(reviewer: TestClient, id: Str) -> Reply {
  reviewer.post("/proposals/{id}/reviews", `{"verdict":"dissent","comment":"We weren't asked."}`)
}

pub fn awaits(reader: TestClient, id: Str) -> Text {
  reader.get("/proposals/{id}").json_at("progress.awaits")
}

// Submits a proposal, and has the linguist and the adviser approve it.
pub fn approved(office: Office, adviser: TestClient, made: List<Change>) -> Text {
  id = propose(office.stan, made)
  expect approve(office.lena, id).status() == 201 and approve(adviser, id).status() == 201
  id
}

pub fn new_edition(ids: List<Text>, counts: List<Row>? = none) -> Text {
  body = json.object().put("title", "Next").put("adopt", ids)
  if counts is some(rows) { body.put("counts", rows).finish() } else { body.finish() }
}

pub fn freeze(
  statistician: TestClient,
  number: Int,
  ids: List<Text>,
  counts: List<Row>? = none,
) -> Reply {
  statistician.post("/editions/{number}/freeze", new_edition(ids, counts))
}

pub fn new_release(rows: List<Row>) -> Text {
  json.object().put("title", "Results").put("counts", rows).finish()
}

pub fn release(statistician: TestClient, edition: Int, rows: List<Row>) -> Reply {
  statistician.post("/editions/{edition}/releases", new_release(rows))
}

pub fn put_series(admin: TestClient, code: Str, owner: Str, categories: List<Text>) -> Reply {
  body = json.object().put("name", "A series").put("owner", owner).put("categories", categories)
  admin.put("/series/{code}", body.finish())
}

// One field of each item in a reply's list, such as the counts in a history.
pub fn column(reply: Reply, list: Str, field: Str) -> List<Text> {
  List.filled_by(reply.int_at("{list}.size"), at => reply.json_at("{list}.{at}.{field}"))
}

// An edition's counts and where they're from, on one line.
pub fn counts_at(reader: TestClient, path: Str) -> Text {
  shown = reader.get(path)
  counts = List.filled_by(shown.int_at("categories.size"), at => {
    "{shown.text_at("categories.{at}.code")} {shown.int_at("categories.{at}.count")}"
  })

  "{counts.join(", ")}, unresolved {shown.int_at("unresolved.count")} of {shown.int_at("total")}"
    + " from {shown.int_at("edition.counts_from")} release {shown.int_at("edition.release")}"
}

// Each read that takes an `as_of`, ready to have one put after it.
pub fn reads_of_figures(id: Str) -> List<Text> {
  [
    "/editions/2?",
    "/editions/2/categories/cmn/history?",
    "/comparison?from=1&to=2&",
    "/proposals/{id}/impact?",
  ]
}
