// A read refuses any query that it would otherwise ignore.
import server/scenarios { TestClient, anonymous, fill_in_path, served_routes }
import ../samples { split_chinese, split_chitonga }
import ./helpers {
  dissent, freeze, Office, open_office, propose, put_series, release, sign_up, with_server,
}

with scenarios

// A request that works for each GET that the server has, so one that's added later is covered too.
fn every_read(reader: TestClient, id: Str) -> List<Text> {
  patterns = served_routes().filter(route => route.0 == "GET" and route.1 != "/healthz")
  expect patterns.size >= 14
  patterns.map(((_, pattern)) => {
    paths = fill_in_path(pattern, ["2", "1", "sme", id])
    targets = paths.map(path => "{path}?") + paths.map(path => "{path}?from=1&to=2&")
    targets.first_where(target => reader.get(target).status() == 200)
      else panic("no request to {pattern} works")
  })
}

test "a misspelled as_of, or one that a route doesn't take, is refused by name" {
  with_server(() => {
    Office { stan, .. } = open_office()
    expect release(stan, 1, []).status() == 201
    for (path, name) in [
      ("/editions/1?asof=0", "asof"),
      ("/editions/1?as_of=0&x=1", "x"),
      ("/editions?as_of=0", "as_of"),
      ("/releases?as_of=0", "as_of"),
      ("/releases/1?as_of=0", "as_of"),
      ("/series?as_of=0", "as_of"),
      ("/panel?as_of=0", "as_of"),
      ("/editions/2/proposals?limit=1", "limit"),
      ("/comparison?form=1&to=1", "form"),
    ] {
      refused = stan.get(path)
      expect refused.status() == 400 and anonymous().get(path).status() == 401
      expect refused.text_at("message") == "This route has no query parameter {name}."
    }
  })
}

// No parameter can have the value "nonsense", so a read that succeeds with it has ignored it.
test "no read succeeds by ignoring a query parameter" {
  with_server(() => {
    Office { admin, stan, lena } = open_office()
    id = propose(stan, [split_chinese()])
    expect dissent(lena, id).status() == 201 and freeze(stan, 2, []).status() == 201
    expect release(stan, 2, []).status() == 201
    expect put_series(admin, "sme", "lena", ["sme"]).status() == 200
    stranger = sign_up("stranger")
    for target in every_read(stan, id) {
      for name in ["x", "as_of", "from", "to", "limit", "AS_OF", "as_of[]", "number", "id"] {
        refused = stan.get("{target}{name.percent_encode()}=nonsense")
        expect refused.status() == 400 and refused.text_at("message").contains(name)
      }

      for query in ["x", "x=", "=0", "%ff=0", "%zz=0", "as_of+=0", "as_of=0&x=1", "?as_of=0"] {
        for reader in [stan, admin] { expect reader.get("{target}{query}").status() == 400 }

        expect stan.call("HEAD", "{target}{query}", "").status() == 400
        expect stranger.get("{target}{query}").status() == 403
        expect anonymous().get("{target}{query}").status() == 401
      }
    }

    expect anonymous().get("/healthz?x=1").status() == 200
  })
}

test "a page's cursor only works for its own list" {
  with_server(() => {
    Office { stan, lena, .. } = open_office()
    ids: List<Text> = [propose(stan, [split_chinese()]), propose(stan, [split_chitonga()])]
    for id in ids + ids { expect dissent(lena, id).status() == 201 }

    lists = ["/editions/2/dissent"] + ids.map(id => "/proposals/{id}/reviews")
    cursors = lists.map(path => stan.get("{path}?from=&limit=1").text_at("next"))
    for at, path in lists {
      for given, cursor in cursors {
        expect stan.get("{path}?from={cursor}").status() == if given == at { 200 } else { 400 }
      }
    }

    expect stan.get("{lists[0]}?from={cursors[0]}").int_at("reviews.size") == 3
    expect stan.get("/editions/1/dissent?from={cursors[0]}").status() == 400
  })
}
