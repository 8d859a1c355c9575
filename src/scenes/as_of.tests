// Reproducing a published figure after later releases and freezes.
import server/scenarios { TestClient, kill, start }
import ../changes { Split }
import ../recoding { Row }
import ../samples { assign, split_chinese }
import ./helpers {
  appoint_adviser, approve, approved, awaits, baseline_of, column, counts_at, freeze, open_office,
  open_office_with, propose, reads_of_figures, release, sign_up, table_of, with_server,
}

with scenarios

type Position = Int where 0 <= it < 6
type Load = freeze_with_table | freeze_without | release(Position)
type Loads = List<Load> where it.size <= 10

// A plain model of which table is shown, in which a table is known by its total.
data Shelf { frozen_with: List<Int?>, releases: List<(Int, Int)> = [] }

// Returns the edition's `counts_from`, `release` and total.
fn Shelf.shows(self, edition: Int, as_of: Int) -> (Int, Int, Int) {
  if @releases[..as_of].find_last_where(loaded => loaded.0 == edition) is some(at) {
    return (edition, at + 1, @releases[at].1)
  }

  if @frozen_with[edition - 1] is some(total) { return (edition, 0, total) }
  @shows(edition - 1, as_of)
}

// The latest list, a comparison, two histories and a proposal, with every number left out.
fn all_but_counts(reader: TestClient, latest: Int, id: Str) -> List<List<u8>> {
  bodies = [
    reader.get("/editions/{latest}").json_at("categories"),
    reader.get("/comparison?from=1&to={latest}").body,
    reader.get("/editions/{latest}/categories/cmn/history").body,
    reader.get("/editions/{latest}/categories/sme/history").body,
    reader.get("/proposals/{id}").body,
    reader.get("/proposals/{id}/impact").body,
  ]

  bodies.map(body => body.bytes.filter(byte => not byte.is_digit()))
}

fn first_census(cantonese: Int) -> List<Row> {
  table_of([
    ("Mandarin", 500),
    ("Cantonese", cantonese),
    ("Chinese", 100),
    ("English", 9_000),
    ("Welsh", 50),
    ("Englsh", 3),
  ])
}

fn second_census(mandarin: Int, putonghua: Int) -> List<Row> {
  table_of([
    ("Mandarin", mandarin),
    ("MANDARIN", 20),
    ("Cantonese", 280),
    ("Chinese", 60),
    ("English", 9_500),
    ("Welsh", 50),
    ("Putonghua", putonghua),
  ])
}

test "as_of gives each reply just as it was when that release was the newest" {
  with_server(() => {
    office = open_office()
    (stan, ada) = (office.stan, appoint_adviser(office.admin))
    id = approved(office, ada, [split_chinese()])
    expect freeze(stan, 2, [id]).status() == 201
    paths = reads_of_figures(id)
    var published = List<List<Text>>()
    for at, edition in [1, 2, 1] {
      published.push(paths.map(path => ada.get(path).body))
      expect release(stan, edition, table_of([("Mandarin", at), ("Hakka", 5)])).status() == 201
    }

    published.push(paths.map(path => ada.get(path).body))
    expect freeze(stan, 3, [], counts: []).status() == 201
    kill()
    start([])
    for as_of, bodies in published {
      expect paths.map(path => ada.get("{path}as_of={as_of}").body) == bodies
    }
  })
}

test "as_of is 404 if it's any other integer than 0 or a release's, and 400 if it's no integer" {
  with_server(() => {
    office = open_office()
    stan = office.stan
    id = approved(office, appoint_adviser(office.admin), [split_chinese()])
    expect freeze(stan, 2, [id]).status() == 201 and release(stan, 2, []).status() == 201
    stranger = sign_up("stranger")
    for path in reads_of_figures(id) {
      for as_of in ["0", "1", "01", "%2B1"] {
        expect stan.get("{path}as_of={as_of}").status() == 200
      }

      for as_of in ["2", "-1", "99999999999999999999", "-99999999999999999999"] {
        expect stan.get("{path}as_of={as_of}").status() == 404
      }

      for as_of in ["x", "", "-", "-%2B1", "1.0", "1e0", "%201", "0&as_of=1"] {
        expect stan.get("{path}as_of={as_of}").status() == 400
      }

      expect stranger.get("{path}as_of=2").status() == 403
    }
  })
}

test "results arrive after a freeze and are corrected, and each figure can be reproduced" {
  with_server(() => {
    categories = [
      samples.definition("zho", "Chinese", "chinese", ["Chinese", "Mandarin", "Cantonese"]),
      samples.definition("eng", "English", "english", ["English"]),
      samples.definition("cym", "Welsh", "welsh", ["Welsh"]),
    ]
    office = open_office_with(baseline_of(categories, first_census(cantonese: 300)))
    (stan, lena, ada) = (office.stan, office.lena, appoint_adviser(office.admin))
    into = [
      samples.definition("cmn", "Mandarin", "chinese", ["Mandarin"]),
      samples.definition("yue", "Cantonese", "chinese", ["Cantonese"]),
    ]
    split = approved(office, ada, [:split(Split { code: "zho", into })])
    expect freeze(stan, 2, [split]).status() == 201

    // The first results replace the table that edition 2 had borrowed.
    provisional = release(stan, 2, second_census(mandarin: 700, putonghua: 15))
    expect (provisional.int_at("release"), provisional.int_at("total")) == (1, 10_625)
    expect counts_at(ada, "/editions/2")
      == "cmn 720, cym 50, eng 9500, yue 280, unresolved 75 of 10625 from 2 release 1"
    borrowed = "cmn 500, cym 50, eng 9000, yue 300, unresolved 103 of 9953 from 1 release 0"
    expect counts_at(ada, "/editions/2?as_of=0") == borrowed

    report = ada.get("/releases/1")
    expect report.json_at("before") == `{"in_categories":9850,"unresolved":103,"total":9953}`
    expect report.json_at("after") == `{"in_categories":10550,"unresolved":75,"total":10625}`
    expect report.json_at("revisions")
      == `[{"code":"cmn","before":500,"after":720},{"code":"eng","before":9000,"after":9500},`
        + `{"code":"yue","before":300,"after":280}]`

    compared = ada.get("/comparison?from=1&to=2")
    expect compared.json_at("groups.2.counts.0.categories") == `["zho"]`
    expect column(compared, "groups.2.counts", "count") == ["900", "1060"]
    expect column(compared, "editions", "in_no_group") == ["3", "15"]
    expect column(ada.get("/comparison?from=1&to=2&as_of=0"), "groups.2.counts", "count")
      == ["900", "900"]
    expect column(ada.get("/editions/2/categories/yue/history"), "history", "count")
      == ["null", "280"]

    // A proposal stays open through a correction, and its report follows the table.
    id = propose(stan, [assign("Putonghua", ["cmn"])])
    impact = ada.get("/proposals/{id}/impact")
    expect column(impact, "moves", "count") == ["15"]
    expect (impact.int_at("counts_from"), impact.int_at("release")) == (2, 1)
    expect approve(lena, id).int_at("as_of") == 1
    expect release(stan, 2, second_census(mandarin: 700, putonghua: 40)).int_at("release") == 2
    corrected = ada.get("/releases/2")
    expect corrected.json_at("revisions") == "[]"
    expect (corrected.int_at("before.unresolved"), corrected.int_at("after.unresolved"))
      == (75, 100)
    expect ada.get("/proposals/{id}").text_at("status") == "open"
    expect awaits(ada, id) == `["adviser:chinese"]`
    expect column(ada.get("/proposals/{id}/impact"), "moves", "count") == ["40"]
    expect ada.get("/proposals/{id}/impact?as_of=1").body == impact.body

    // Edition 3 borrows whichever table edition 2 shows.
    expect approve(ada, id).int_at("as_of") == 2
    frozen = freeze(stan, 3, [id])
    expect (frozen.int_at("counts_from"), frozen.int_at("release")) == (2, 2)
    expect counts_at(ada, "/editions/3")
      == "cmn 760, cym 50, eng 9500, yue 280, unresolved 60 of 10650 from 2 release 2"
    expect counts_at(ada, "/editions/3?as_of=1")
      == "cmn 735, cym 50, eng 9500, yue 280, unresolved 60 of 10625 from 2 release 1"
    expect counts_at(ada, "/editions/3?as_of=0") == borrowed
    published = ada.get("/editions/3?as_of=1")

    // Correcting edition 1 doesn't reach past edition 2's own releases.
    later = [2, 3].map(number => ada.get("/editions/{number}").body)
    expect release(stan, 1, first_census(cantonese: 350)).int_at("release") == 3
    expect ada.get("/releases/3").json_at("revisions")
      == `[{"code":"zho","before":900,"after":950}]`
    expect ada.get("/editions/1").int_at("total") == 10_003
    expect [2, 3].map(number => ada.get("/editions/{number}").body) == later
    expect column(ada.get("/editions/3/categories/yue/history"), "history", "count")
      == ["null", "280", "280"]
    expect counts_at(ada, "/editions/2?as_of=0") == borrowed

    // Correcting edition 2 reaches edition 3, and stops at the table that came with edition 4.
    expect freeze(stan, 4, [], counts: table_of([("English", 10_000)])).status() == 201
    expect release(stan, 2, second_census(mandarin: 800, putonghua: 40)).int_at("release") == 4
    expect counts_at(ada, "/editions/2")
      == "cmn 820, cym 50, eng 9500, yue 280, unresolved 100 of 10750 from 2 release 4"
    expect counts_at(ada, "/editions/3")
      == "cmn 860, cym 50, eng 9500, yue 280, unresolved 60 of 10750 from 2 release 4"
    expect counts_at(ada, "/editions/4")
      == "cmn 0, cym 0, eng 10000, yue 0, unresolved 0 of 10000 from 4 release 0"
    expect ada.get("/editions/3?as_of=1").body == published.body
    expect ada.get("/releases/1").body == report.body

    expect release(lena, 2, []).status() == 403 and release(stan, 5, []).status() == 404
    negative = `{"title":"Results","counts":[{"answer":"Welsh","count":-1}]}`
    expect stan.post("/editions/2/releases", negative).status() == 400
    expect ada.get("/releases/5").status() == 404 and ada.get("/editions/2?as_of=5").status() == 404
    expect ada.get("/editions/2?as_of=x").status() == 400

    kill()
    start([])
    expect column(ada.get("/releases"), "releases", "release") == ["1", "2", "3", "4"]
    expect column(ada.get("/releases"), "releases", "edition") == ["2", "2", "1", "2"]
    expect release(stan, 4, []).int_at("release") == 5
  })
}

test "after any releases and freezes, the tables are a plain model's and old replies stand" (
  loads: Loads,
) {
  set_time_limit(5m)
  with_server(() => {
    office = open_office()
    (stan, ada) = (office.stan, appoint_adviser(office.admin))
    expect freeze(stan, 2, [approved(office, ada, [split_chinese()])]).status() == 201
    var shelf = Shelf { frozen_with: [1050, none] }, published = List<(Text, Text)>()
    for step, load in loads {
      (latest, as_of) = (shelf.frozen_with.size, shelf.releases.size)
      id = propose(stan, [assign("Tonga", ["sme"]), assign("Sami", ["ron"])])
      expect approve(office.lena, id).status() == 201
      for path in reads_of_figures(id) + ["/editions/{latest}?"] {
        published.push(("{path}as_of={as_of}", ada.get(path).body))
      }

      rows = table_of([(["Sami", "Tonga", "Mandarin"][step % 3], step + 1)])
      match load {
        :freeze_with_table => {
          expect freeze(stan, latest + 1, [], counts: rows).status() == 201
          shelf.frozen_with.push(step + 1)
        }
        :freeze_without => {
          expect freeze(stan, latest + 1, []).status() == 201
          shelf.frozen_with.push(none)
        }
        :release(position) => {
          (edition, before) = (position % latest + 1, all_but_counts(ada, latest, id))
          expect release(stan, edition, rows).int_at("release") == as_of + 1
          expect all_but_counts(ada, latest, id) == before
          shelf.releases.push((edition, step + 1))

          report = ada.get("/releases/{as_of + 1}")
          expect (report.int_at("before.total"), report.int_at("after.total"))
            == (shelf.shows(edition, as_of).2, step + 1)
          published.push(("/releases/{as_of + 1}", report.body))
        }
      }
    }

    for (path, body) in published { expect ada.get(path).body == body }

    for edition in 1..=shelf.frozen_with.size {
      for as_of in 0..=shelf.releases.size {
        shown = ada.get("/editions/{edition}?as_of={as_of}")
        expect shelf.shows(edition, as_of)
          == (
            shown.int_at("edition.counts_from"),
            shown.int_at("edition.release"),
            shown.int_at("total"),
          )
      }
    }
  })
}
