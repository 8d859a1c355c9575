// These tests try every route, including any that's added later. src/scenes/ has the tests of each
// subject.
import server/access_test { Customer }
import server/request_search
import server/scenarios
import ./samples { assign, merge, rename, split_chinese }
import ./scenes/helpers {
  appoint, approve, dissent, freeze, log_in, open_office, propose, put_series, release, with_server,
}

with scenarios

// Everyone on the panel shares everything, so this is about roles and outsiders. It passes through
// a whole edition, so that the generated requests have something to work on.
fn set_up_customer(name: Str) -> Customer {
  admin = log_in("admin")
  stan = appoint(admin, "{name}-stan", `{"statistician":true}`)
  ada = appoint(admin, "{name}-ada", `{"linguist":true,"advises":["sami"]}`)
  (reader, gone) = (appoint(admin, "{name}-reader", `{}`), appoint(admin, "{name}-gone", `{}`))
  expect admin.delete("/panel/{name}-gone").status() == 204
  expect put_series(admin, name, "{name}-ada", ["sme"]).status() == 200

  id = propose(stan, [rename("sme", name)])
  expect dissent(ada, id).status() == 201 and dissent(ada, id).status() == 201
  next = stan.get("/editions").int_at("editions.size") + 1
  for list in ["/proposals/{id}/reviews", "/editions/{next}/dissent"] {
    expect reader.get("{list}?from={reader.get("{list}?limit=1").text_at("next")}").status() == 200
  }

  expect freeze(stan, next, [id]).status() == 201
  expect release(stan, next, samples.rows()).status() == 201
  expect approve(ada, propose(stan, [assign(name, ["sme"])])).status() == 201
  _ = propose(stan, [split_chinese()])
  _ = propose(stan, [merge("ron", "mol", "both", "romanian")])
  expect reader.get("/editions/{next}/categories/sme/history").status() == 200
  expect reader.get("/comparison?from=1&to={next}").status() == 200
  expect reader.get("/editions/{next}?as_of=1").status() == 200
  expect reader.get("/releases/1").status() == 200
  expect reader.get("/series/{name}/history").status() == 200
  Customer {
    people: [stan, ada, reader],
    staff: [admin],
    staff_only: ["PUT DELETE /panel/:name", "PUT DELETE /series/:code"],
    refused: [
      (gone, "/* except /join /login /logout /healthz"),
      (reader, "POST /* except /join /login /logout"),
      (ada, "POST /* except /join /login /logout /proposals/:id/reviews"),
    ],
  }
}

// The set-up runs several times on one server, and the baseline can only be loaded once.
fn with_baseline(scene: fn()) {
  with_server(() => {
    _ = open_office()
    scene()
  })
}

test "each route refuses those who may not use it" {
  set_time_limit(5m)
  access_test.run(with_baseline, set_up_customer, [:shared("/*")])
}

// This fails if a generated request breaks a rule in state_rules.stet, causes a panic or gets
// a 500.
test "no sequence of requests breaks a rule" (seed: request_search.Seed) {
  set_time_limit(5m)
  request_search.run(with_baseline, seed, set_up_customer)
}
