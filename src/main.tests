// These tests run the real server on a simulated network, disk and clock.
import server/access_test { Customer }
import server/request_search
import server/scenarios { Reply, TestClient, anonymous, fill_in_path, served_routes }
import ./changes { Change, Split }
import ./samples { assign, merge, rename, split_chinese, split_chitonga }
import ./scenes/helpers {
  appoint, appoint_adviser, approve, approved, baseline, baseline_of, dissent, freeze, log_in,
  new_edition, new_release, Office, open_office, proposal, propose, put_series, release, sign_up,
  submit, with_server,
}

with scenarios

test "each title, reason, comment and series' name is refused if it's blank, just as spaces are" {
  with_server(() => {
    Office { admin, stan, lena } = open_office()
    reviews = "/proposals/{propose(stan, [split_chinese()])}/reviews"
    renaming = proposal([rename("sme", "Sámi")])
    escaped: List<Text> = [`\u200b`, `\u200b \u2060`, `\ufeff\u00a0\u00ad\n`, `\u0000`, `\u3164`]
    unescaped: List<Text> = ["\u{200b}", "\u{200b} \u{2060}"]
    for (writer, method, path, body, status) in [
      (stan, "POST", "/baseline", baseline().replace("Census 2011", "*"), 409),
      (stan, "POST", "/proposals", renaming.replace("A proposal", "*"), 201),
      (stan, "POST", "/proposals", renaming.replace("Speakers asked.", "*"), 201),
      (lena, "POST", reviews, `{"verdict":"dissent","comment":"*"}`, 201),
      (lena, "POST", reviews, `{"verdict":"approve","comment":"*"}`, 201),
      (admin, "PUT", "/series/asia", `{"name":"*","owner":"lena","categories":["zho"]}`, 200),
      (stan, "POST", "/editions/1/releases", `{"title":"*","counts":[]}`, 201),
      (stan, "POST", "/editions/2/freeze", `{"title":"*","adopt":[]}`, 201),
    ] {
      spaces = writer.call(method, path, body.replace("*", "  "))
      for blank in escaped + unescaped {
        refused = writer.call(method, path, body.replace("*", blank))
        expect refused.status() == 400 and refused.body == spaces.body
      }

      expect writer.call(method, path, body.replace("*", ` No\u200b`)).status() == status
    }

    expect stan.get("/editions").text_at("editions.1.title") == " No\u{200b}"
  })
}

test "a misspelled as_of, or one that a route doesn't take, is refused by name" {
  with_server(() => {
    Office { stan, .. } = open_office()
    expect release(stan, 1, []).status() == 201
    for (path, name) in [
      ("/editions/1?asof=0", "asof"),
      ("/editions/1?as_of=0&x=1", "x"),
      ("/editions?as_of=0", "as_of"),
      ("/releases?as_of=0", "as_of"),
      ("/releases/1?as_of=0", "as_of"),
      ("/series?as_of=0", "as_of"),
      ("/panel?as_of=0", "as_of"),
      ("/editions/2/proposals?limit=1", "limit"),
      ("/comparison?form=1&to=1", "form"),
    ] {
      refused = stan.get(path)
      expect refused.status() == 400 and anonymous().get(path).status() == 401
      expect refused.text_at("message") == "This route has no query parameter {name}."
    }
  })
}

// A request that works for each GET that the server has, so one that's added later is covered too.
fn every_read(reader: TestClient, id: Str) -> List<Text> {
  patterns = served_routes().filter(route => route.0 == "GET" and route.1 != "/healthz")
  expect patterns.size >= 14
  patterns.map(((_, pattern)) => {
    paths = fill_in_path(pattern, ["2", "1", "sme", id])
    targets = paths.map(path => "{path}?") + paths.map(path => "{path}?from=1&to=2&")
    targets.first_where(target => reader.get(target).status() == 200)
      else panic("no request to {pattern} works")
  })
}

// No parameter can have the value "nonsense", so a read that succeeds with it has ignored it.
test "no read succeeds by ignoring a query parameter" {
  with_server(() => {
    Office { admin, stan, lena } = open_office()
    id = propose(stan, [split_chinese()])
    expect dissent(lena, id).status() == 201 and freeze(stan, 2, []).status() == 201
    expect release(stan, 2, []).status() == 201
    expect put_series(admin, "sme", "lena", ["sme"]).status() == 200
    stranger = sign_up("stranger")
    for target in every_read(stan, id) {
      for name in ["x", "as_of", "from", "to", "limit", "AS_OF", "as_of[]", "number", "id"] {
        refused = stan.get("{target}{name.percent_encode()}=nonsense")
        expect refused.status() == 400 and refused.text_at("message").contains(name)
      }

      for query in ["x", "x=", "=0", "%ff=0", "%zz=0", "as_of+=0", "as_of=0&x=1", "?as_of=0"] {
        for reader in [stan, admin] { expect reader.get("{target}{query}").status() == 400 }

        expect stan.call("HEAD", "{target}{query}", "").status() == 400
        expect stranger.get("{target}{query}").status() == 403
        expect anonymous().get("{target}{query}").status() == 401
      }
    }

    expect anonymous().get("/healthz?x=1").status() == 200
  })
}

test "a page's cursor only works for its own list" {
  with_server(() => {
    Office { stan, lena, .. } = open_office()
    ids: List<Text> = [propose(stan, [split_chinese()]), propose(stan, [split_chitonga()])]
    for id in ids + ids { expect dissent(lena, id).status() == 201 }

    lists = ["/editions/2/dissent"] + ids.map(id => "/proposals/{id}/reviews")
    cursors = lists.map(path => stan.get("{path}?from=&limit=1").text_at("next"))
    for at, path in lists {
      for given, cursor in cursors {
        expect stan.get("{path}?from={cursor}").status() == if given == at { 200 } else { 400 }
      }
    }

    expect stan.get("{lists[0]}?from={cursors[0]}").int_at("reviews.size") == 3
    expect stan.get("/editions/1/dissent?from={cursors[0]}").status() == 400
  })
}

test "a proposal that's sent again after its edition froze gets its first reply" {
  with_server(() => {
    office = open_office()
    (stan, ada) = (office.stan, appoint_adviser(office.admin))
    retrying = stan.with_header("idempotency-key", "hakka")
    id = propose(retrying, [assign("Hakka", ["zho"])])
    expect freeze(stan, 2, [approved(office, ada, [split_chinese()])]).status() == 201

    again = submit(retrying, [assign("Hakka", ["zho"])])
    expect again.status() == 201 and again.text_at("id") == id
    new = submit(stan.with_header("idempotency-key", "another"), [assign("Hakka", ["zho"])])
    expect new.text_at("message") == "There is no category zho."
  })
}

data Sent { client: TestClient, method: Text, path: Text, body: Text, reply: Reply }
data Writes { sent: List<Sent> = [] }

// Makes a write under a new idempotency key, and then repeats every write so far.
fn Writes.add(
  edit self,
  writer: TestClient,
  method: Str,
  path: Str,
  body: Str = "",
) -> ignorable Reply {
  client = writer.with_header("idempotency-key", "write-{@sent.size}")
  reply = client.call(method, path, body)
  expect reply.status() < 300
  @sent.push(Sent { client, method, path, body, reply })
  for earlier in @sent {
    again = earlier.client.call(earlier.method, earlier.path, earlier.body)
    expect (again.status(), again.body) == (earlier.reply.status(), earlier.reply.body)
  }

  reply
}

// This has each write to the census's tables, and ends with a state in which none of the
// statistician's or the reviewer's could be made afresh, except a release under another number.
test "a write that's repeated gets its first reply, whatever has been written since" {
  with_server(() => {
    (admin, stan, ada) = (log_in("admin"), sign_up("stan"), sign_up("ada"))
    var writes = Writes {}
    writes.add(admin, "PUT", "/panel/stan", `{"statistician":true}`)
    roles = `{"linguist":true,"advises":["chinese","mandarin","cantonese","sami"]}`
    writes.add(admin, "PUT", "/panel/ada", roles)
    writes.add(stan, "POST", "/baseline", baseline())
    writes.add(admin, "PUT", "/series/asia", `{"name":"Asia","owner":"ada","categories":["zho"]}`)

    hakka = writes.add(stan, "POST", "/proposals", proposal([assign("Hakka", ["zho"])]))
    writes.add(stan, "POST", "/proposals/{hakka.text_at("id")}/withdraw")
    for at, change in [rename("sme", "Northern Sámi"), split_chinese()] {
      id = writes.add(stan, "POST", "/proposals", proposal([change])).text_at("id")
      writes.add(ada, "POST", "/proposals/{id}/reviews", `{"verdict":"approve"}`)
      writes.add(stan, "POST", "/editions/{at + 2}/freeze", new_edition([id]))
      writes.add(stan, "POST", "/editions/{at + 2}/releases", new_release(samples.rows()))
    }

    _ = appoint(admin, "lena", `{}`)
    writes.add(admin, "DELETE", "/panel/lena")
    writes.add(admin, "DELETE", "/series/asia")
    expect stan.get("/editions/2/proposals").int_at("proposals.size") == 2
      and stan.get("/series").int_at("series.size") == 0
  })
}

// Everyone on the panel shares everything, so this is about roles and outsiders. It passes through
// a whole edition, so that the generated requests have something to work on.
fn set_up_customer(name: Str) -> Customer {
  admin = log_in("admin")
  stan = appoint(admin, "{name}-stan", `{"statistician":true}`)
  ada = appoint(admin, "{name}-ada", `{"linguist":true,"advises":["sami"]}`)
  (reader, gone) = (appoint(admin, "{name}-reader", `{}`), appoint(admin, "{name}-gone", `{}`))
  expect admin.delete("/panel/{name}-gone").status() == 204
  expect put_series(admin, name, "{name}-ada", ["sme"]).status() == 200

  id = propose(stan, [rename("sme", name)])
  expect dissent(ada, id).status() == 201 and dissent(ada, id).status() == 201
  next = stan.get("/editions").int_at("editions.size") + 1
  for list in ["/proposals/{id}/reviews", "/editions/{next}/dissent"] {
    expect reader.get("{list}?from={reader.get("{list}?limit=1").text_at("next")}").status() == 200
  }

  expect freeze(stan, next, [id]).status() == 201
  expect release(stan, next, samples.rows()).status() == 201
  expect approve(ada, propose(stan, [assign(name, ["sme"])])).status() == 201
  _ = propose(stan, [split_chinese()])
  _ = propose(stan, [merge("ron", "mol", "both", "romanian")])
  expect reader.get("/editions/{next}/categories/sme/history").status() == 200
  expect reader.get("/comparison?from=1&to={next}").status() == 200
  expect reader.get("/editions/{next}?as_of=1").status() == 200
  expect reader.get("/releases/1").status() == 200
  expect reader.get("/series/{name}/history").status() == 200
  Customer {
    people: [stan, ada, reader],
    staff: [admin],
    staff_only: ["PUT DELETE /panel/:name", "PUT DELETE /series/:code"],
    refused: [
      (gone, "/* except /join /login /logout /healthz"),
      (reader, "POST /* except /join /login /logout"),
      (ada, "POST /* except /join /login /logout /proposals/:id/reviews"),
    ],
  }
}

// The set-up runs several times on one server, and the baseline can only be loaded once.
fn with_baseline(scene: fn()) {
  with_server(() => {
    _ = open_office()
    scene()
  })
}

test "each route refuses those who may not use it" {
  set_time_limit(5m)
  access_test.run(with_baseline, set_up_customer, [:shared("/*")])
}

// This fails if a generated request breaks a rule in state.stet, causes a panic or gets a 500.
test "no sequence of requests breaks a rule" (seed: request_search.Seed) {
  set_time_limit(5m)
  request_search.run(with_baseline, seed, set_up_customer)
}

test "a write that's too large is told the limit" {
  set_time_limit(2m)
  with_server(() => {
    Office { admin, stan, .. } = open_office()
    long = submit(stan, [assign("\u{958}".repeat(34), ["sme"])])
    expect long.status() == 422 and long.text_at("message").contains("200 bytes")
    padded = admin.put("/panel/stan", `{}` + " ".repeat(64 << 10))
    expect padded.status() == 413 and padded.text_at("message").contains("64 KiB")

    // The body, its title and its list are three more values.
    expect freeze(stan, 2, List.filled(499_997, "a")).status() == 404
    many = freeze(stan, 2, List.filled(499_998, "a"))
    expect many.status() == 413 and many.text_at("message").contains("500000 JSON values")
  })
}

// Its lists are just over the limit. test/oversized.stet sends those of six million.
test "a list that's too long is 413 wherever it is in a body, and saves nothing" {
  set_time_limit(2m)
  with_server(() => {
    early = appoint(log_in("admin"), "early", `{"statistician":true}`)
    many = `"a",`.repeat(500_000) + `"a"`
    flooded = samples.definition("cmn", "Mandarin", "chinese", ["x"])
    expect early.post("/baseline", baseline_of([flooded], []).replace(`"x"`, many)).status() == 413

    Office { stan, .. } = open_office()
    into = [flooded, samples.definition("yue", "Cantonese", "chinese", [])]
    for change in [
      Change.split(Split { code: "zho", into }),
      merge("x", "ron", "both", "romanian"),
      assign("Manx", ["x"]),
    ] {
      expect stan.post("/proposals", proposal([change]).replace(`"x"`, many)).status() == 413
    }

    expect freeze(stan, 2, List.filled(500_001, "a")).status() == 413
    expect stan.get("/editions/2/proposals").int_at("proposals.size") == 0
    expect stan.get("/editions/2").status() == 404
  })
}

test "series and proposals are refused past their quotas" {
  set_time_limit(2m)
  with_server(() => {
    Office { admin, stan, .. } = open_office()
    for number in 0..100 {
      expect put_series(admin, "s{number}", "lena", ["zho"]).status() == 200
    }

    expect put_series(admin, "extra", "lena", ["zho"]).text_at("error") == "too_many"
    expect put_series(admin, "s0", "stan", ["zho"]).status() == 200

    for number in 0..500 {
      expect submit(stan, [rename("sme", "{number}")]).status() == 201
    }

    expect submit(stan, [split_chinese()]).text_at("error") == "too_many"
    expect freeze(stan, 2, []).status() == 201 and submit(stan, [split_chinese()]).status() == 201
  })
}
