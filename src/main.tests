// These tests run the real server on a simulated network, disk and clock.
import tasks
import server/access_test { Customer }
import server/request_search
import server/scenarios { Reply, TestClient, anonymous, fill_in_path, kill, served_routes, start }
import ./changes { Change, Split }
import ./recoding { Row }
import ./samples { assign, merge, rename, split_chinese, split_chitonga }
import ./scenes/helpers {
  appoint, appoint_adviser, approve, approved, awaits, baseline, baseline_of, column, counts_at,
  dissent, freeze, log_in, new_edition, new_release, Office, open_office, open_office_with,
  proposal, propose, put_series, reads_of_figures, release, sign_up, submit, table_of, with_server,
}

with scenarios

test "each title, reason, comment and series' name is refused if it's blank, just as spaces are" {
  with_server(() => {
    Office { admin, stan, lena } = open_office()
    reviews = "/proposals/{propose(stan, [split_chinese()])}/reviews"
    renaming = proposal([rename("sme", "Sámi")])
    escaped: List<Text> = [`\u200b`, `\u200b \u2060`, `\ufeff\u00a0\u00ad\n`, `\u0000`, `\u3164`]
    unescaped: List<Text> = ["\u{200b}", "\u{200b} \u{2060}"]
    for (writer, method, path, body, status) in [
      (stan, "POST", "/baseline", baseline().replace("Census 2011", "*"), 409),
      (stan, "POST", "/proposals", renaming.replace("A proposal", "*"), 201),
      (stan, "POST", "/proposals", renaming.replace("Speakers asked.", "*"), 201),
      (lena, "POST", reviews, `{"verdict":"dissent","comment":"*"}`, 201),
      (lena, "POST", reviews, `{"verdict":"approve","comment":"*"}`, 201),
      (admin, "PUT", "/series/asia", `{"name":"*","owner":"lena","categories":["zho"]}`, 200),
      (stan, "POST", "/editions/1/releases", `{"title":"*","counts":[]}`, 201),
      (stan, "POST", "/editions/2/freeze", `{"title":"*","adopt":[]}`, 201),
    ] {
      spaces = writer.call(method, path, body.replace("*", "  "))
      for blank in escaped + unescaped {
        refused = writer.call(method, path, body.replace("*", blank))
        expect refused.status() == 400 and refused.body == spaces.body
      }

      expect writer.call(method, path, body.replace("*", ` No\u200b`)).status() == status
    }

    expect stan.get("/editions").text_at("editions.1.title") == " No\u{200b}"
  })
}

test "a statistician releases a table for any frozen edition, and a refused one takes no number" {
  with_server(() => {
    early = appoint(log_in("admin"), "early", `{"statistician":true}`)
    expect release(early, 1, samples.rows()).status() == 404

    Office { admin, stan, lena } = open_office()
    expect freeze(stan, 2, []).status() == 201 and lena.get("/releases").json_at("releases") == "[]"
    first = release(stan, 2, table_of([("Sami", 7), ("SAMI", 2), ("Klingon", 1)]))
    expect first.status() == 201
    expect first.body
      == `{"release":1,"edition":2,"title":"Results","loaded_by":"stan","loaded_at":`
        + first.json_at("loaded_at")
        + `,"total":10}`

    expect release(lena, 2, []).status() == 403 and release(admin, 2, []).status() == 403
    expect release(stan, 0, []).status() == 404 and release(stan, 3, []).status() == 404
    for body in [
      `{"title":"No table"}`,
      `{"title":" ","counts":[]}`,
      `{"title":"Too few","counts":[{"answer":"Sami","count":-1}]}`,
      `{"title":"Too many","counts":[{"answer":"Sami","count":10000000001}]}`,
      new_release(List.filled(50_001, Row { answer: "", count: 0 })),
    ] {
      expect stan.post("/editions/2/releases", body).status() == 400
    }

    kill()
    start([])
    second = release(stan, 1, [])
    expect second.int_at("release") == 2 and second.int_at("total") == 0
    expect admin.get("/releases").json_at("releases") == "[{first.body},{second.body}]"
  })
}

// Each edition's `counts_from` and `release`, as the list of editions gives them.
fn sources(reader: TestClient) -> List<(Int, Int)> {
  listed = reader.get("/editions")
  List.filled_by(listed.int_at("editions.size"), at => {
    (listed.int_at("editions.{at}.counts_from"), listed.int_at("editions.{at}.release"))
  })
}

test "a release reaches the editions that borrow its table, and stops at one that has its own" {
  with_server(() => {
    Office { stan, .. } = open_office()
    expect freeze(stan, 2, []).status() == 201 and freeze(stan, 3, []).status() == 201
    expect freeze(stan, 4, [], counts: []).status() == 201
    expect release(stan, 1, table_of([("Sami", 1)])).status() == 201
    expect sources(stan) == [(1, 1), (1, 1), (1, 1), (4, 0)]

    expect release(stan, 2, table_of([("Sami", 2)])).status() == 201
    expect release(stan, 1, table_of([("Sami", 3)])).status() == 201
    expect sources(stan) == [(1, 3), (2, 2), (2, 2), (4, 0)]
    expect [1, 2, 3, 4].map(number => stan.get("/editions/{number}").int_at("total"))
      == [3, 2, 2, 0]

    expect release(stan, 4, table_of([("Sami", 4)])).status() == 201
    frozen = freeze(stan, 5, [])
    expect (frozen.int_at("counts_from"), frozen.int_at("release")) == (4, 4)
    expect stan.get("/editions/5").json_at("edition") == frozen.body
  })
}

test "as_of gives each reply just as it was when that release was the newest" {
  with_server(() => {
    office = open_office()
    (stan, ada) = (office.stan, appoint_adviser(office.admin))
    id = approved(office, ada, [split_chinese()])
    expect freeze(stan, 2, [id]).status() == 201
    paths = reads_of_figures(id)
    var published = List<List<Text>>()
    for at, edition in [1, 2, 1] {
      published.push(paths.map(path => ada.get(path).body))
      expect release(stan, edition, table_of([("Mandarin", at), ("Hakka", 5)])).status() == 201
    }

    published.push(paths.map(path => ada.get(path).body))
    expect freeze(stan, 3, [], counts: []).status() == 201
    kill()
    start([])
    for as_of, bodies in published {
      expect paths.map(path => ada.get("{path}as_of={as_of}").body) == bodies
    }
  })
}

test "as_of is 404 if it's any other integer than 0 or a release's, and 400 if it's no integer" {
  with_server(() => {
    office = open_office()
    stan = office.stan
    id = approved(office, appoint_adviser(office.admin), [split_chinese()])
    expect freeze(stan, 2, [id]).status() == 201 and release(stan, 2, []).status() == 201
    stranger = sign_up("stranger")
    for path in reads_of_figures(id) {
      for as_of in ["0", "1", "01", "%2B1"] {
        expect stan.get("{path}as_of={as_of}").status() == 200
      }

      for as_of in ["2", "-1", "99999999999999999999", "-99999999999999999999"] {
        expect stan.get("{path}as_of={as_of}").status() == 404
      }

      for as_of in ["x", "", "-", "-%2B1", "1.0", "1e0", "%201", "0&as_of=1"] {
        expect stan.get("{path}as_of={as_of}").status() == 400
      }

      expect stranger.get("{path}as_of=2").status() == 403
    }
  })
}

test "a misspelled as_of, or one that a route doesn't take, is refused by name" {
  with_server(() => {
    Office { stan, .. } = open_office()
    expect release(stan, 1, []).status() == 201
    for (path, name) in [
      ("/editions/1?asof=0", "asof"),
      ("/editions/1?as_of=0&x=1", "x"),
      ("/editions?as_of=0", "as_of"),
      ("/releases?as_of=0", "as_of"),
      ("/releases/1?as_of=0", "as_of"),
      ("/series?as_of=0", "as_of"),
      ("/panel?as_of=0", "as_of"),
      ("/editions/2/proposals?limit=1", "limit"),
      ("/comparison?form=1&to=1", "form"),
    ] {
      refused = stan.get(path)
      expect refused.status() == 400 and anonymous().get(path).status() == 401
      expect refused.text_at("message") == "This route has no query parameter {name}."
    }
  })
}

// A request that works for each GET that the server has, so one that's added later is covered too.
fn every_read(reader: TestClient, id: Str) -> List<Text> {
  patterns = served_routes().filter(route => route.0 == "GET" and route.1 != "/healthz")
  expect patterns.size >= 14
  patterns.map(((_, pattern)) => {
    paths = fill_in_path(pattern, ["2", "1", "sme", id])
    targets = paths.map(path => "{path}?") + paths.map(path => "{path}?from=1&to=2&")
    targets.first_where(target => reader.get(target).status() == 200)
      else panic("no request to {pattern} works")
  })
}

// No parameter can have the value "nonsense", so a read that succeeds with it has ignored it.
test "no read succeeds by ignoring a query parameter" {
  with_server(() => {
    Office { admin, stan, lena } = open_office()
    id = propose(stan, [split_chinese()])
    expect dissent(lena, id).status() == 201 and freeze(stan, 2, []).status() == 201
    expect release(stan, 2, []).status() == 201
    expect put_series(admin, "sme", "lena", ["sme"]).status() == 200
    stranger = sign_up("stranger")
    for target in every_read(stan, id) {
      for name in ["x", "as_of", "from", "to", "limit", "AS_OF", "as_of[]", "number", "id"] {
        refused = stan.get("{target}{name.percent_encode()}=nonsense")
        expect refused.status() == 400 and refused.text_at("message").contains(name)
      }

      for query in ["x", "x=", "=0", "%ff=0", "%zz=0", "as_of+=0", "as_of=0&x=1", "?as_of=0"] {
        for reader in [stan, admin] { expect reader.get("{target}{query}").status() == 400 }

        expect stan.call("HEAD", "{target}{query}", "").status() == 400
        expect stranger.get("{target}{query}").status() == 403
        expect anonymous().get("{target}{query}").status() == 401
      }
    }

    expect anonymous().get("/healthz?x=1").status() == 200
  })
}

test "a page's cursor only works for its own list" {
  with_server(() => {
    Office { stan, lena, .. } = open_office()
    ids: List<Text> = [propose(stan, [split_chinese()]), propose(stan, [split_chitonga()])]
    for id in ids + ids { expect dissent(lena, id).status() == 201 }

    lists = ["/editions/2/dissent"] + ids.map(id => "/proposals/{id}/reviews")
    cursors = lists.map(path => stan.get("{path}?from=&limit=1").text_at("next"))
    for at, path in lists {
      for given, cursor in cursors {
        expect stan.get("{path}?from={cursor}").status() == if given == at { 200 } else { 400 }
      }
    }

    expect stan.get("{lists[0]}?from={cursors[0]}").int_at("reviews.size") == 3
    expect stan.get("/editions/1/dissent?from={cursors[0]}").status() == 400
  })
}

test "a release's report is against the table that its edition showed then, even a borrowed one" {
  with_server(() => {
    Office { admin, stan, lena } = open_office()
    expect freeze(stan, 2, []).status() == 201
    expect release(stan, 1, table_of([("Sami", 7), ("Tonga", 1)])).status() == 201
    second = release(stan, 2, table_of([("Sami", 9)]))
    expect release(stan, 1, []).status() == 201 and release(stan, 2, []).status() == 201

    expect lena.get("/releases/2").body
      == second.body.trim_suffix("}")
        + `,"before":{"in_categories":7,"unresolved":1,"total":8}`
        + `,"after":{"in_categories":9,"unresolved":0,"total":9}`
        + `,"revisions":[{"code":"sme","before":7,"after":9}]}`
    expect [1, 3, 4].map(number => admin.get("/releases/{number}").int_at("before.total"))
      == [1050, 8, 9]
    for unknown in ["0", "-1", "5", "x"] { expect lena.get("/releases/{unknown}").status() == 404 }
  })
}

test "a release that races a freeze and a review reaches the new edition, whichever is first" {
  with_server(() => {
    Office { stan, lena, .. } = open_office()
    id = propose(stan, [split_chinese()])
    replies = simulate(only: [], () => tasks.map_index(3, at => match at {
      0 => release(stan, 1, table_of([("Sami", 7)]))
      1 => freeze(stan, 2, [])
      else => approve(lena, id)
    }))

    expect replies[0].status() == 201 and sources(stan) == [(1, 1), (1, 1)]
    expect stan.get("/editions/2?as_of=0").int_at("total") == 1050
    expect stan.get("/editions/2?as_of={replies[1].int_at("release")}").json_at("edition")
      == replies[1].body

    // A review that's accepted came before the freeze, so it saw no release that the freeze didn't.
    expect replies[2].status() is 201 | 409
    if replies[2].status() == 201 {
      expect replies[2].int_at("as_of") <= replies[1].int_at("release")
    }
  })
}

test "each edition may have 20 releases, which may all be the same" {
  with_server(() => {
    Office { stan, .. } = open_office()
    expect freeze(stan, 2, []).status() == 201
    for number in 1..=20 {
      expect release(stan, 1, samples.rows()).int_at("release") == number
    }

    refused = release(stan, 1, samples.rows())
    expect refused.status() == 409 and refused.text_at("error") == "too_many"
    expect release(stan, 2, samples.rows()).int_at("release") == 21
  })
}

test "of three releases at once, two get an edition's last places, each with its own number" {
  with_server(() => {
    Office { stan, .. } = open_office()
    for _ in 0..18 { expect release(stan, 1, []).status() == 201 }

    replies = simulate(only: [], () => {
      tasks.map_index(3, at => release(stan, 1, table_of([("Sami", at)])))
    })

    expect replies.map(reply => reply.status()).sorted() == [201, 201, 409]
    listed = stan.get("/releases")
    expect listed.int_at("releases.size") == 20
    for at, reply in replies {
      if reply.status() == 201 {
        expect listed.int_at("releases.{reply.int_at("release") - 1}.total") == at
      }
    }
  })
}

// This runs many times, with a crash, a power loss, a full disk or a failed sync at each write.
test "whatever fails, a release that's retried is kept once" {
  set_time_limit(5m)
  with_server(() => {
    Office { stan, .. } = open_office()
    retrying = stan.with_header("idempotency-key", "release")
    loaded = simulate(() => release(retrying, 1, table_of([("Sami", 7)])))
    if loaded.end is :status(201) { expect stan.get("/releases").int_at("releases.size") == 1 }

    expect release(retrying, 1, table_of([("Sami", 7)])).int_at("release") == 1
    listed = stan.get("/releases")
    expect listed.int_at("releases.size") == 1 and listed.int_at("releases.0.total") == 7
  })
}

fn first_census(cantonese: Int) -> List<Row> {
  table_of([
    ("Mandarin", 500),
    ("Cantonese", cantonese),
    ("Chinese", 100),
    ("English", 9_000),
    ("Welsh", 50),
    ("Englsh", 3),
  ])
}

fn second_census(mandarin: Int, putonghua: Int) -> List<Row> {
  table_of([
    ("Mandarin", mandarin),
    ("MANDARIN", 20),
    ("Cantonese", 280),
    ("Chinese", 60),
    ("English", 9_500),
    ("Welsh", 50),
    ("Putonghua", putonghua),
  ])
}

test "results arrive after a freeze and are corrected, and each figure can be reproduced" {
  with_server(() => {
    categories = [
      samples.definition("zho", "Chinese", "chinese", ["Chinese", "Mandarin", "Cantonese"]),
      samples.definition("eng", "English", "english", ["English"]),
      samples.definition("cym", "Welsh", "welsh", ["Welsh"]),
    ]
    office = open_office_with(baseline_of(categories, first_census(cantonese: 300)))
    (stan, lena, ada) = (office.stan, office.lena, appoint_adviser(office.admin))
    into = [
      samples.definition("cmn", "Mandarin", "chinese", ["Mandarin"]),
      samples.definition("yue", "Cantonese", "chinese", ["Cantonese"]),
    ]
    split = approved(office, ada, [:split(Split { code: "zho", into })])
    expect freeze(stan, 2, [split]).status() == 201

    // The first results replace the table that edition 2 had borrowed.
    provisional = release(stan, 2, second_census(mandarin: 700, putonghua: 15))
    expect (provisional.int_at("release"), provisional.int_at("total")) == (1, 10_625)
    expect counts_at(ada, "/editions/2")
      == "cmn 720, cym 50, eng 9500, yue 280, unresolved 75 of 10625 from 2 release 1"
    borrowed = "cmn 500, cym 50, eng 9000, yue 300, unresolved 103 of 9953 from 1 release 0"
    expect counts_at(ada, "/editions/2?as_of=0") == borrowed

    report = ada.get("/releases/1")
    expect report.json_at("before") == `{"in_categories":9850,"unresolved":103,"total":9953}`
    expect report.json_at("after") == `{"in_categories":10550,"unresolved":75,"total":10625}`
    expect report.json_at("revisions")
      == `[{"code":"cmn","before":500,"after":720},{"code":"eng","before":9000,"after":9500},`
        + `{"code":"yue","before":300,"after":280}]`

    compared = ada.get("/comparison?from=1&to=2")
    expect compared.json_at("groups.2.counts.0.categories") == `["zho"]`
    expect column(compared, "groups.2.counts", "count") == ["900", "1060"]
    expect column(compared, "editions", "in_no_group") == ["3", "15"]
    expect column(ada.get("/comparison?from=1&to=2&as_of=0"), "groups.2.counts", "count")
      == ["900", "900"]
    expect column(ada.get("/editions/2/categories/yue/history"), "history", "count")
      == ["null", "280"]

    // A proposal stays open through a correction, and its report follows the table.
    id = propose(stan, [assign("Putonghua", ["cmn"])])
    impact = ada.get("/proposals/{id}/impact")
    expect column(impact, "moves", "count") == ["15"]
    expect (impact.int_at("counts_from"), impact.int_at("release")) == (2, 1)
    expect approve(lena, id).int_at("as_of") == 1
    expect release(stan, 2, second_census(mandarin: 700, putonghua: 40)).int_at("release") == 2
    corrected = ada.get("/releases/2")
    expect corrected.json_at("revisions") == "[]"
    expect (corrected.int_at("before.unresolved"), corrected.int_at("after.unresolved"))
      == (75, 100)
    expect ada.get("/proposals/{id}").text_at("status") == "open"
    expect awaits(ada, id) == `["adviser:chinese"]`
    expect column(ada.get("/proposals/{id}/impact"), "moves", "count") == ["40"]
    expect ada.get("/proposals/{id}/impact?as_of=1").body == impact.body

    // Edition 3 borrows whichever table edition 2 shows.
    expect approve(ada, id).int_at("as_of") == 2
    frozen = freeze(stan, 3, [id])
    expect (frozen.int_at("counts_from"), frozen.int_at("release")) == (2, 2)
    expect counts_at(ada, "/editions/3")
      == "cmn 760, cym 50, eng 9500, yue 280, unresolved 60 of 10650 from 2 release 2"
    expect counts_at(ada, "/editions/3?as_of=1")
      == "cmn 735, cym 50, eng 9500, yue 280, unresolved 60 of 10625 from 2 release 1"
    expect counts_at(ada, "/editions/3?as_of=0") == borrowed
    published = ada.get("/editions/3?as_of=1")

    // Correcting edition 1 doesn't reach past edition 2's own releases.
    later = [2, 3].map(number => ada.get("/editions/{number}").body)
    expect release(stan, 1, first_census(cantonese: 350)).int_at("release") == 3
    expect ada.get("/releases/3").json_at("revisions")
      == `[{"code":"zho","before":900,"after":950}]`
    expect ada.get("/editions/1").int_at("total") == 10_003
    expect [2, 3].map(number => ada.get("/editions/{number}").body) == later
    expect column(ada.get("/editions/3/categories/yue/history"), "history", "count")
      == ["null", "280", "280"]
    expect counts_at(ada, "/editions/2?as_of=0") == borrowed

    // Correcting edition 2 reaches edition 3, and stops at the table that came with edition 4.
    expect freeze(stan, 4, [], counts: table_of([("English", 10_000)])).status() == 201
    expect release(stan, 2, second_census(mandarin: 800, putonghua: 40)).int_at("release") == 4
    expect counts_at(ada, "/editions/2")
      == "cmn 820, cym 50, eng 9500, yue 280, unresolved 100 of 10750 from 2 release 4"
    expect counts_at(ada, "/editions/3")
      == "cmn 860, cym 50, eng 9500, yue 280, unresolved 60 of 10750 from 2 release 4"
    expect counts_at(ada, "/editions/4")
      == "cmn 0, cym 0, eng 10000, yue 0, unresolved 0 of 10000 from 4 release 0"
    expect ada.get("/editions/3?as_of=1").body == published.body
    expect ada.get("/releases/1").body == report.body

    expect release(lena, 2, []).status() == 403 and release(stan, 5, []).status() == 404
    negative = `{"title":"Results","counts":[{"answer":"Welsh","count":-1}]}`
    expect stan.post("/editions/2/releases", negative).status() == 400
    expect ada.get("/releases/5").status() == 404 and ada.get("/editions/2?as_of=5").status() == 404
    expect ada.get("/editions/2?as_of=x").status() == 400

    kill()
    start([])
    expect column(ada.get("/releases"), "releases", "release") == ["1", "2", "3", "4"]
    expect column(ada.get("/releases"), "releases", "edition") == ["2", "2", "1", "2"]
    expect release(stan, 4, []).int_at("release") == 5
  })
}

type Position = Int where 0 <= it < 6
type Load = freeze_with_table | freeze_without | release(Position)
type Loads = List<Load> where it.size <= 10

// A plain model of which table is shown, in which a table is known by its total.
data Shelf { frozen_with: List<Int?>, releases: List<(Int, Int)> = [] }

// Returns the edition's `counts_from`, `release` and total.
fn Shelf.shows(self, edition: Int, as_of: Int) -> (Int, Int, Int) {
  if @releases[..as_of].find_last_where(loaded => loaded.0 == edition) is some(at) {
    return (edition, at + 1, @releases[at].1)
  }

  if @frozen_with[edition - 1] is some(total) { return (edition, 0, total) }
  @shows(edition - 1, as_of)
}

// The latest list, a comparison, two histories and a proposal, with every number left out.
fn all_but_counts(reader: TestClient, latest: Int, id: Str) -> List<List<u8>> {
  bodies = [
    reader.get("/editions/{latest}").json_at("categories"),
    reader.get("/comparison?from=1&to={latest}").body,
    reader.get("/editions/{latest}/categories/cmn/history").body,
    reader.get("/editions/{latest}/categories/sme/history").body,
    reader.get("/proposals/{id}").body,
    reader.get("/proposals/{id}/impact").body,
  ]

  bodies.map(body => body.bytes.filter(byte => not byte.is_digit()))
}

test "after any releases and freezes, the tables are a plain model's and old replies stand" (
  loads: Loads,
) {
  set_time_limit(5m)
  with_server(() => {
    office = open_office()
    (stan, ada) = (office.stan, appoint_adviser(office.admin))
    expect freeze(stan, 2, [approved(office, ada, [split_chinese()])]).status() == 201
    var shelf = Shelf { frozen_with: [1050, none] }, published = List<(Text, Text)>()
    for step, load in loads {
      (latest, as_of) = (shelf.frozen_with.size, shelf.releases.size)
      id = propose(stan, [assign("Tonga", ["sme"]), assign("Sami", ["ron"])])
      expect approve(office.lena, id).status() == 201
      for path in reads_of_figures(id) + ["/editions/{latest}?"] {
        published.push(("{path}as_of={as_of}", ada.get(path).body))
      }

      rows = table_of([(["Sami", "Tonga", "Mandarin"][step % 3], step + 1)])
      match load {
        :freeze_with_table => {
          expect freeze(stan, latest + 1, [], counts: rows).status() == 201
          shelf.frozen_with.push(step + 1)
        }
        :freeze_without => {
          expect freeze(stan, latest + 1, []).status() == 201
          shelf.frozen_with.push(none)
        }
        :release(position) => {
          (edition, before) = (position % latest + 1, all_but_counts(ada, latest, id))
          expect release(stan, edition, rows).int_at("release") == as_of + 1
          expect all_but_counts(ada, latest, id) == before
          shelf.releases.push((edition, step + 1))

          report = ada.get("/releases/{as_of + 1}")
          expect (report.int_at("before.total"), report.int_at("after.total"))
            == (shelf.shows(edition, as_of).2, step + 1)
          published.push(("/releases/{as_of + 1}", report.body))
        }
      }
    }

    for (path, body) in published { expect ada.get(path).body == body }

    for edition in 1..=shelf.frozen_with.size {
      for as_of in 0..=shelf.releases.size {
        shown = ada.get("/editions/{edition}?as_of={as_of}")
        expect shelf.shows(edition, as_of)
          == (
            shown.int_at("edition.counts_from"),
            shown.int_at("edition.release"),
            shown.int_at("total"),
          )
      }
    }
  })
}

test "a proposal that's sent again after its edition froze gets its first reply" {
  with_server(() => {
    office = open_office()
    (stan, ada) = (office.stan, appoint_adviser(office.admin))
    retrying = stan.with_header("idempotency-key", "hakka")
    id = propose(retrying, [assign("Hakka", ["zho"])])
    expect freeze(stan, 2, [approved(office, ada, [split_chinese()])]).status() == 201

    again = submit(retrying, [assign("Hakka", ["zho"])])
    expect again.status() == 201 and again.text_at("id") == id
    new = submit(stan.with_header("idempotency-key", "another"), [assign("Hakka", ["zho"])])
    expect new.text_at("message") == "There is no category zho."
  })
}

data Sent { client: TestClient, method: Text, path: Text, body: Text, reply: Reply }
data Writes { sent: List<Sent> = [] }

// Makes a write under a new idempotency key, and then repeats every write so far.
fn Writes.add(
  edit self,
  writer: TestClient,
  method: Str,
  path: Str,
  body: Str = "",
) -> ignorable Reply {
  client = writer.with_header("idempotency-key", "write-{@sent.size}")
  reply = client.call(method, path, body)
  expect reply.status() < 300
  @sent.push(Sent { client, method, path, body, reply })
  for earlier in @sent {
    again = earlier.client.call(earlier.method, earlier.path, earlier.body)
    expect (again.status(), again.body) == (earlier.reply.status(), earlier.reply.body)
  }

  reply
}

// This has each write to the census's tables, and ends with a state in which none of the
// statistician's or the reviewer's could be made afresh, except a release under another number.
test "a write that's repeated gets its first reply, whatever has been written since" {
  with_server(() => {
    (admin, stan, ada) = (log_in("admin"), sign_up("stan"), sign_up("ada"))
    var writes = Writes {}
    writes.add(admin, "PUT", "/panel/stan", `{"statistician":true}`)
    roles = `{"linguist":true,"advises":["chinese","mandarin","cantonese","sami"]}`
    writes.add(admin, "PUT", "/panel/ada", roles)
    writes.add(stan, "POST", "/baseline", baseline())
    writes.add(admin, "PUT", "/series/asia", `{"name":"Asia","owner":"ada","categories":["zho"]}`)

    hakka = writes.add(stan, "POST", "/proposals", proposal([assign("Hakka", ["zho"])]))
    writes.add(stan, "POST", "/proposals/{hakka.text_at("id")}/withdraw")
    for at, change in [rename("sme", "Northern Sámi"), split_chinese()] {
      id = writes.add(stan, "POST", "/proposals", proposal([change])).text_at("id")
      writes.add(ada, "POST", "/proposals/{id}/reviews", `{"verdict":"approve"}`)
      writes.add(stan, "POST", "/editions/{at + 2}/freeze", new_edition([id]))
      writes.add(stan, "POST", "/editions/{at + 2}/releases", new_release(samples.rows()))
    }

    _ = appoint(admin, "lena", `{}`)
    writes.add(admin, "DELETE", "/panel/lena")
    writes.add(admin, "DELETE", "/series/asia")
    expect stan.get("/editions/2/proposals").int_at("proposals.size") == 2
      and stan.get("/series").int_at("series.size") == 0
  })
}

// Everyone on the panel shares everything, so this is about roles and outsiders. It passes through
// a whole edition, so that the generated requests have something to work on.
fn set_up_customer(name: Str) -> Customer {
  admin = log_in("admin")
  stan = appoint(admin, "{name}-stan", `{"statistician":true}`)
  ada = appoint(admin, "{name}-ada", `{"linguist":true,"advises":["sami"]}`)
  (reader, gone) = (appoint(admin, "{name}-reader", `{}`), appoint(admin, "{name}-gone", `{}`))
  expect admin.delete("/panel/{name}-gone").status() == 204
  expect put_series(admin, name, "{name}-ada", ["sme"]).status() == 200

  id = propose(stan, [rename("sme", name)])
  expect dissent(ada, id).status() == 201 and dissent(ada, id).status() == 201
  next = stan.get("/editions").int_at("editions.size") + 1
  for list in ["/proposals/{id}/reviews", "/editions/{next}/dissent"] {
    expect reader.get("{list}?from={reader.get("{list}?limit=1").text_at("next")}").status() == 200
  }

  expect freeze(stan, next, [id]).status() == 201
  expect release(stan, next, samples.rows()).status() == 201
  expect approve(ada, propose(stan, [assign(name, ["sme"])])).status() == 201
  _ = propose(stan, [split_chinese()])
  _ = propose(stan, [merge("ron", "mol", "both", "romanian")])
  expect reader.get("/editions/{next}/categories/sme/history").status() == 200
  expect reader.get("/comparison?from=1&to={next}").status() == 200
  expect reader.get("/editions/{next}?as_of=1").status() == 200
  expect reader.get("/releases/1").status() == 200
  expect reader.get("/series/{name}/history").status() == 200
  Customer {
    people: [stan, ada, reader],
    staff: [admin],
    staff_only: ["PUT DELETE /panel/:name", "PUT DELETE /series/:code"],
    refused: [
      (gone, "/* except /join /login /logout /healthz"),
      (reader, "POST /* except /join /login /logout"),
      (ada, "POST /* except /join /login /logout /proposals/:id/reviews"),
    ],
  }
}

// The set-up runs several times on one server, and the baseline can only be loaded once.
fn with_baseline(scene: fn()) {
  with_server(() => {
    _ = open_office()
    scene()
  })
}

test "each route refuses those who may not use it" {
  set_time_limit(5m)
  access_test.run(with_baseline, set_up_customer, [:shared("/*")])
}

// This fails if a generated request breaks a rule in state.stet, causes a panic or gets a 500.
test "no sequence of requests breaks a rule" (seed: request_search.Seed) {
  set_time_limit(5m)
  request_search.run(with_baseline, seed, set_up_customer)
}

test "a write that's too large is told the limit" {
  set_time_limit(2m)
  with_server(() => {
    Office { admin, stan, .. } = open_office()
    long = submit(stan, [assign("\u{958}".repeat(34), ["sme"])])
    expect long.status() == 422 and long.text_at("message").contains("200 bytes")
    padded = admin.put("/panel/stan", `{}` + " ".repeat(64 << 10))
    expect padded.status() == 413 and padded.text_at("message").contains("64 KiB")

    // The body, its title and its list are three more values.
    expect freeze(stan, 2, List.filled(499_997, "a")).status() == 404
    many = freeze(stan, 2, List.filled(499_998, "a"))
    expect many.status() == 413 and many.text_at("message").contains("500000 JSON values")
  })
}

// Its lists are just over the limit. test/oversized.stet sends those of six million.
test "a list that's too long is 413 wherever it is in a body, and saves nothing" {
  set_time_limit(2m)
  with_server(() => {
    early = appoint(log_in("admin"), "early", `{"statistician":true}`)
    many = `"a",`.repeat(500_000) + `"a"`
    flooded = samples.definition("cmn", "Mandarin", "chinese", ["x"])
    expect early.post("/baseline", baseline_of([flooded], []).replace(`"x"`, many)).status() == 413

    Office { stan, .. } = open_office()
    into = [flooded, samples.definition("yue", "Cantonese", "chinese", [])]
    for change in [
      Change.split(Split { code: "zho", into }),
      merge("x", "ron", "both", "romanian"),
      assign("Manx", ["x"]),
    ] {
      expect stan.post("/proposals", proposal([change]).replace(`"x"`, many)).status() == 413
    }

    expect freeze(stan, 2, List.filled(500_001, "a")).status() == 413
    expect stan.get("/editions/2/proposals").int_at("proposals.size") == 0
    expect stan.get("/editions/2").status() == 404
  })
}

test "series and proposals are refused past their quotas" {
  set_time_limit(2m)
  with_server(() => {
    Office { admin, stan, .. } = open_office()
    for number in 0..100 {
      expect put_series(admin, "s{number}", "lena", ["zho"]).status() == 200
    }

    expect put_series(admin, "extra", "lena", ["zho"]).text_at("error") == "too_many"
    expect put_series(admin, "s0", "stan", ["zho"]).status() == 200

    for number in 0..500 {
      expect submit(stan, [rename("sme", "{number}")]).status() == 201
    }

    expect submit(stan, [split_chinese()]).text_at("error") == "too_many"
    expect freeze(stan, 2, []).status() == 201 and submit(stan, [split_chinese()]).status() == 201
  })
}
