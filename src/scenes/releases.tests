// Releasing a table for a frozen edition, and which editions then show it.
import tasks
import server/scenarios { TestClient, kill, start }
import ../recoding { Row }
import ../samples { split_chinese }
import ./helpers {
  appoint, approve, freeze, log_in, new_release, Office, open_office, propose, release, table_of,
  with_server,
}

with scenarios

// Each edition's `counts_from` and `release`, as the list of editions gives them.
fn sources(reader: TestClient) -> List<(Int, Int)> {
  listed = reader.get("/editions")
  List.filled_by(listed.int_at("editions.size"), at => {
    (listed.int_at("editions.{at}.counts_from"), listed.int_at("editions.{at}.release"))
  })
}

test "a statistician releases a table for any frozen edition, and a refused one takes no number" {
  with_server(() => {
    early = appoint(log_in("admin"), "early", `{"statistician":true}`)
    expect release(early, 1, samples.rows()).status() == 404

    Office { admin, stan, lena } = open_office()
    expect freeze(stan, 2, []).status() == 201 and lena.get("/releases").json_at("releases") == "[]"
    first = release(stan, 2, table_of([("Sami", 7), ("SAMI", 2), ("Klingon", 1)]))
    expect first.status() == 201
    expect first.body
      == `{"release":1,"edition":2,"title":"Results","loaded_by":"stan","loaded_at":`
        + first.json_at("loaded_at")
        + `,"total":10}`

    expect release(lena, 2, []).status() == 403 and release(admin, 2, []).status() == 403
    expect release(stan, 0, []).status() == 404 and release(stan, 3, []).status() == 404
    for body in [
      `{"title":"No table"}`,
      `{"title":" ","counts":[]}`,
      `{"title":"Too few","counts":[{"answer":"Sami","count":-1}]}`,
      `{"title":"Too many","counts":[{"answer":"Sami","count":10000000001}]}`,
      new_release(List.filled(50_001, Row { answer: "", count: 0 })),
    ] {
      expect stan.post("/editions/2/releases", body).status() == 400
    }

    kill()
    start([])
    second = release(stan, 1, [])
    expect second.int_at("release") == 2 and second.int_at("total") == 0
    expect admin.get("/releases").json_at("releases") == "[{first.body},{second.body}]"
  })
}

test "a release reaches the editions that borrow its table, and stops at one that has its own" {
  with_server(() => {
    Office { stan, .. } = open_office()
    expect freeze(stan, 2, []).status() == 201 and freeze(stan, 3, []).status() == 201
    expect freeze(stan, 4, [], counts: []).status() == 201
    expect release(stan, 1, table_of([("Sami", 1)])).status() == 201
    expect sources(stan) == [(1, 1), (1, 1), (1, 1), (4, 0)]

    expect release(stan, 2, table_of([("Sami", 2)])).status() == 201
    expect release(stan, 1, table_of([("Sami", 3)])).status() == 201
    expect sources(stan) == [(1, 3), (2, 2), (2, 2), (4, 0)]
    expect [1, 2, 3, 4].map(number => stan.get("/editions/{number}").int_at("total"))
      == [3, 2, 2, 0]

    expect release(stan, 4, table_of([("Sami", 4)])).status() == 201
    frozen = freeze(stan, 5, [])
    expect (frozen.int_at("counts_from"), frozen.int_at("release")) == (4, 4)
    expect stan.get("/editions/5").json_at("edition") == frozen.body
  })
}

test "a release's report is against the table that its edition showed then, even a borrowed one" {
  with_server(() => {
    Office { admin, stan, lena } = open_office()
    expect freeze(stan, 2, []).status() == 201
    expect release(stan, 1, table_of([("Sami", 7), ("Tonga", 1)])).status() == 201
    second = release(stan, 2, table_of([("Sami", 9)]))
    expect release(stan, 1, []).status() == 201 and release(stan, 2, []).status() == 201

    expect lena.get("/releases/2").body
      == second.body.trim_suffix("}")
        + `,"before":{"in_categories":7,"unresolved":1,"total":8}`
        + `,"after":{"in_categories":9,"unresolved":0,"total":9}`
        + `,"revisions":[{"code":"sme","before":7,"after":9}]}`
    expect [1, 3, 4].map(number => admin.get("/releases/{number}").int_at("before.total"))
      == [1050, 8, 9]
    for unknown in ["0", "-1", "5", "x"] { expect lena.get("/releases/{unknown}").status() == 404 }
  })
}

test "each edition may have 20 releases, which may all be the same" {
  with_server(() => {
    Office { stan, .. } = open_office()
    expect freeze(stan, 2, []).status() == 201
    for number in 1..=20 {
      expect release(stan, 1, samples.rows()).int_at("release") == number
    }

    refused = release(stan, 1, samples.rows())
    expect refused.status() == 409 and refused.text_at("error") == "too_many"
    expect release(stan, 2, samples.rows()).int_at("release") == 21
  })
}

test "a release that races a freeze and a review reaches the new edition, whichever is first" {
  with_server(() => {
    Office { stan, lena, .. } = open_office()
    id = propose(stan, [split_chinese()])
    replies = simulate(only: [], () => tasks.map_index(3, at => match at {
      0 => release(stan, 1, table_of([("Sami", 7)]))
      1 => freeze(stan, 2, [])
      else => approve(lena, id)
    }))

    expect replies[0].status() == 201 and sources(stan) == [(1, 1), (1, 1)]
    expect stan.get("/editions/2?as_of=0").int_at("total") == 1050
    expect stan.get("/editions/2?as_of={replies[1].int_at("release")}").json_at("edition")
      == replies[1].body

    // A review that's accepted came before the freeze, so it saw no release that the freeze didn't.
    expect replies[2].status() is 201 | 409
    if replies[2].status() == 201 {
      expect replies[2].int_at("as_of") <= replies[1].int_at("release")
    }
  })
}

test "of three releases at once, two get an edition's last places, each with its own number" {
  with_server(() => {
    Office { stan, .. } = open_office()
    for _ in 0..18 { expect release(stan, 1, []).status() == 201 }

    replies = simulate(only: [], () => {
      tasks.map_index(3, at => release(stan, 1, table_of([("Sami", at)])))
    })

    expect replies.map(reply => reply.status()).sorted() == [201, 201, 409]
    listed = stan.get("/releases")
    expect listed.int_at("releases.size") == 20
    for at, reply in replies {
      if reply.status() == 201 {
        expect listed.int_at("releases.{reply.int_at("release") - 1}.total") == at
      }
    }
  })
}

// This runs many times, with a crash, a power loss, a full disk or a failed sync at each write.
test "whatever fails, a release that's retried is kept once" {
  set_time_limit(5m)
  with_server(() => {
    Office { stan, .. } = open_office()
    retrying = stan.with_header("idempotency-key", "release")
    loaded = simulate(() => release(retrying, 1, table_of([("Sami", 7)])))
    if loaded.end is :status(201) { expect stan.get("/releases").int_at("releases.size") == 1 }

    expect release(retrying, 1, table_of([("Sami", 7)])).int_at("release") == 1
    listed = stan.get("/releases")
    expect listed.int_at("releases.size") == 1 and listed.int_at("releases.0.total") == 7
  })
}
