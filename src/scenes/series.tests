// Registering a series, carrying it through a freeze, and its history.
import tasks
import server/scenarios { TestClient, anonymous, kill, start }
import ../changes { Split }
import ../samples { assign, split_chinese }
import ./helpers {
  appoint, appoint_adviser, approve, approved, awaits, baseline_of, column, counts_at, freeze,
  log_in, Office, open_office, open_office_with, open_welsh_office, propose, put_series, release,
  sign_up, table_of, with_server,
}

with scenarios

fn series_counts(reader: TestClient, code: Str) -> Text {
  column(reader.get("/series/{code}/history"), "history", "count").join(", ")
}

fn celtic_baseline() -> Text {
  categories = [
    samples.definition("cym", "Welsh", "celtic", ["Welsh"]),
    samples.definition("gla", "Scottish Gaelic", "celtic", ["Scottish Gaelic", "Gaelic"]),
    samples.definition("gle", "Irish", "celtic", ["Irish"]),
    samples.definition("oth", "Other", "other", ["Gaeilge", "Basque"]),
    samples.definition("zho", "Chinese", "chinese", ["Mandarin", "Cantonese"]),
  ]

  rows = table_of([
    ("Welsh", 500),
    ("Cymraeg", 20),
    ("Scottish Gaelic", 60),
    ("Gaelic", 30),
    ("Irish", 100),
    ("Gaeilge", 5),
    ("Basque", 8),
    ("Mandarin", 400),
    ("Cantonese", 300),
  ])
  baseline_of(categories, rows)
}

test "the admin registers a series, with an owner from the panel and categories that exist" {
  with_server(() => {
    Office { admin, stan, lena } = open_office()
    _ = sign_up("stranger")
    expect put_series(stan, "asia", "stan", ["zho"]).status() == 403
    expect put_series(admin, "asia", "stranger", ["zho"]).text_at("error") == "not_on_panel"
    expect put_series(admin, "asia", "lena", ["cmn"]).text_at("error") == "unknown_category"
    expect put_series(admin, "asia", "lena", ["zho", "ton", "zho"]).status() == 200
    expect lena.get("/series").json_at("series")
      == `[{"code":"asia","name":"A series","owner":"lena","categories":["ton","zho"]}]`

    expect admin.delete("/series/asia").status() == 204
    expect admin.delete("/series/asia").status() == 404
  })
}

test "a series follows its categories, so its owner reviews later changes to them" {
  with_server(() => {
    office = open_office()
    (admin, stan) = (office.admin, office.stan)
    (ada, olga) = (appoint_adviser(admin), appoint(admin, "olga", `{}`))
    split = approved(office, ada, [split_chinese()])
    expect put_series(admin, "asia", "olga", ["zho", "ton"]).status() == 200
    expect freeze(stan, 2, [split]).text_at("error") == "not_reviewed"
    expect approve(olga, split).status() == 201 and freeze(stan, 2, [split]).status() == 201

    expect olga.get("/series").json_at("series.0.categories") == `["cmn","ton","yue"]`
    expect awaits(stan, approved(office, ada, [assign("Chinese", ["cmn"])])) == `["owner:asia"]`
  })
}

test "a series that's registered late holds a freeze back, until the admin removes it" {
  with_server(() => {
    office = open_welsh_office()
    (admin, stan, lena) = (office.admin, office.stan, office.lena)
    _ = appoint(admin, "olga", `{}`)
    expect freeze(stan, 2, [approved(office, lena, [assign("Cornish", ["cym"])])]).status() == 201
    back = approved(office, lena, [assign("Cornish", ["oth"])])
    expect put_series(admin, "celtic", "olga", ["cym"]).status() == 200
    refused = freeze(stan, 3, [back])
    expect refused.status() == 409 and refused.text_at("error") == "not_reviewed"

    expect admin.delete("/series/celtic").status() == 204
      and freeze(stan, 3, [back]).status() == 201
    expect counts_at(lena, "/editions/3")
      == "cym 500, eng 9000, oth 13, unresolved 0 of 9513 from 1 release 0"
    expect put_series(admin, "celtic", "olga", ["cym"]).status() == 200
    expect series_counts(lena, "celtic") == "500, 500, 500"
  })
}

test "a series that a split has grown can be handed to a new owner, whole" {
  with_server(() => {
    admin = log_in("admin")
    stan = appoint(admin, "stan", `{"statistician":true}`)
    ada = appoint(admin, "ada", `{"linguist":true,"advises":["chinese","mandarin","cantonese"]}`)
    others: List<Text> = List.filled_by(999, number => "c{number}")
    categories = (others + ["zho"]).map(code => samples.definition(code, code, "chinese", []))
    expect stan.post("/baseline", baseline_of(categories, samples.rows())).status() == 201
    expect put_series(admin, "all", "ada", others + ["zho"]).status() == 200
    id = propose(stan, [split_chinese()])
    expect approve(ada, id).status() == 201 and freeze(stan, 2, [id]).status() == 201

    expect put_series(admin, "all", "stan", others + ["cmn", "yue"]).status() == 200
    shown = stan.get("/series")
    expect shown.text_at("series.0.owner") == "stan"
      and shown.int_at("series.0.categories.size") == 1_001
  })
}

test "a series' history has each edition's table, even from before the series was registered" {
  with_server(() => {
    Office { admin, stan, lena } = open_office()
    expect freeze(stan, 2, []).status() == 201 and freeze(stan, 3, []).status() == 201
    expect release(stan, 2, table_of([("Sami", 7), ("Tonga", 1)])).status() == 201
    expect put_series(admin, "mixed", "stan", ["ton", "sme"]).status() == 200
    for reader in [admin, lena] {
      expect reader.get("/series/mixed/history").body
        == `{"code":"mixed","name":"A series","owner":"stan","categories":["sme","ton"],"history":[`
          + `{"edition":1,"counts_from":1,"release":0,"count":49},`
          + `{"edition":2,"counts_from":2,"release":1,"count":7},`
          + `{"edition":3,"counts_from":2,"release":1,"count":7}]}`
    }
  })
}

test "a series doesn't give a split's part the historical count that its own history withholds" {
  with_server(() => {
    office = open_office()
    (admin, stan, ada) = (office.admin, office.stan, appoint_adviser(office.admin))
    expect freeze(stan, 2, [approved(office, ada, [split_chinese()])]).status() == 201
    expect put_series(admin, "asia", "lena", ["cmn"]).status() == 200
    expect ada.get("/series/asia/history").json_at("history.0")
      == `{"edition":1,"counts_from":1,"release":0,"count":null}`
    expect series_counts(ada, "asia") == "null, 500"

    expect release(stan, 1, table_of([("Mandarin", 7), ("Cantonese", 2)])).status() == 201
    expect series_counts(ada, "asia") == "null, 7"
    expect put_series(admin, "asia", "lena", ["cmn", "yue"]).status() == 200
    expect series_counts(ada, "asia") == "9, 9"
  })
}

test "a series' history is 400 with any as_of, and otherwise 404 if there's no such series" {
  with_server(() => {
    expect log_in("admin").get("/series/asia/history").status() == 404

    Office { admin, stan, .. } = open_office()
    expect put_series(admin, "asia", "lena", ["zho"]).status() == 200
    expect release(stan, 1, []).status() == 201
    for query in ["as_of", "as_of=", "as_of=0", "as_of=1", "as_of=2", "as_of=x", "as_of=&as_of="] {
      expect stan.get("/series/asia/history?{query}").status() == 400
      expect stan.get("/series/unknown/history?{query}").status() == 400
    }

    stranger = sign_up("stranger")
    for code in ["unknown", "zho", "ASIA"] {
      expect stan.get("/series/{code}/history").status() == 404
    }

    for path in ["asia/history", "asia/history?as_of=0", "unknown/history"] {
      expect stranger.get("/series/{path}").status() == 403
    }
  })
}

test "a series' history that races a split's freeze and a release is of one moment" {
  with_server(() => {
    office = open_office()
    (stan, ada) = (office.stan, appoint_adviser(office.admin))
    expect put_series(office.admin, "asia", "lena", ["zho"]).status() == 200
    id = approved(office, ada, [split_chinese()])
    replies = simulate(only: [], () => tasks.map_index(3, at => match at {
      0 => freeze(stan, 2, [id])
      1 => release(stan, 1, table_of([("Mandarin", 7), ("Chinese", 2)]))
      else => ada.get("/series/asia/history")
    }))

    expect replies.map(reply => reply.status()) == [201, 201, 200]
    is_released = replies[2].int_at("history.0.release") == 1
    counts = column(replies[2], "history", "count").join(", ")
    if replies[2].json_at("categories") == `["zho"]` {
      expect counts == if is_released { "9" } else { "900" }
    } else {
      expect counts == if is_released { "7, 7" } else { "800, 800" }
    }
  })
}

test "a series' history follows moved answers, releases, a split and the admin's edits" {
  with_server(() => {
    office = open_office_with(celtic_baseline())
    (admin, stan) = (office.admin, office.stan)
    ada = appoint(admin, "ada", `{"advises":["celtic","other","chinese"]}`)
    expect put_series(admin, "celtic", "ada", ["cym", "gla", "gle"]).status() == 200
    expect put_series(admin, "chinese", "ada", ["zho"]).status() == 200
    path: Str = "/series/celtic/history"
    expect ada.get(path).json_at("history")
      == `[{"edition":1,"counts_from":1,"release":0,"count":690}]`
    expect series_counts(ada, "chinese") == "700"

    // Answers that join are counted in the earlier edition too, once they're adopted.
    joining = approved(office, ada, [assign("Cymraeg", ["cym"]), assign("Gaeilge", ["gle"])])
    expect series_counts(ada, "celtic") == "690"
    expect freeze(stan, 2, [joining]).status() == 201
    borrowed = `{"edition":1,"counts_from":1,"release":0,"count":715}`
    expect ada.get(path).json_at("history")
      == "[{borrowed}," + `{"edition":2,"counts_from":1,"release":0,"count":715}]`

    rows = table_of([
      ("Welsh", 520),
      ("CYMRAEG", 40),
      ("Scottish Gaelic", 55),
      ("Gaelic", 25),
      ("Irish", 110),
      ("Gaeilge", 10),
      ("Basque", 9),
      ("Mandarin", 600),
      ("Cantonese", 280),
    ])
    expect release(stan, 2, rows).status() == 201
    expect ada.get(path).json_at("history")
      == "[{borrowed}," + `{"edition":2,"counts_from":2,"release":1,"count":760}]`

    // An answer that becomes unresolved is counted in none.
    shared_answer = approved(office, ada, [assign("Gaelic", ["gla", "gle"])])
    expect freeze(stan, 3, [shared_answer]).status() == 201
    expect series_counts(ada, "celtic") == "685, 735, 735"
    expect counts_at(ada, "/editions/3").starts_with("cym 560, gla 55, gle 120, ")

    into = [
      samples.definition("cmn", "Mandarin", "chinese", ["Mandarin"]),
      samples.definition("yue", "Cantonese", "chinese", ["Cantonese"]),
    ]
    split = approved(office, ada, [:split(Split { code: "zho", into })])
    expect freeze(stan, 4, [split]).status() == 201
    expect ada.get("/series/chinese/history").json_at("categories") == `["cmn","yue"]`
    expect series_counts(ada, "chinese") == "700, 880, 880, 880"

    expect put_series(admin, "other", "ada", ["oth"]).status() == 200
    expect series_counts(ada, "other") == "8, 9, 9, 9"
    expect put_series(admin, "celtic", "ada", ["cym"]).status() == 200
    expect series_counts(ada, "celtic") == "520, 560, 560, 560"

    expect release(stan, 1, table_of([("Welsh", 510)])).status() == 201
    expect series_counts(ada, "celtic") == "510, 560, 560, 560"
    expect ada.get(path).int_at("history.0.release") == 2
    expect series_counts(ada, "other") == "0, 9, 9, 9"
    bodies = (ada.get(path).body, ada.get("/series/other/history").body)
    kill()
    start([])
    expect (ada.get(path).body, ada.get("/series/other/history").body) == bodies

    expect ada.get("{path}?as_of=0").status() == 400 and anonymous().get(path).status() == 401
    expect sign_up("stranger").get(path).status() == 403
    expect admin.delete("/series/other").status() == 204
    expect ada.get("/series/other/history").status() == 404
  })
}
