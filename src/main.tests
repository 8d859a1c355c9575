// These tests run the real server on a simulated network, disk and clock.
import server/scenarios { TestClient, anonymous, as_user, kill, start }

with scenarios

fn with_server(scene: fn()) {
  scenarios.run(main, settings: ["ADMIN_NAME=admin", "ADMIN_PASSWORD=admin password"], scene)
}

fn sign_up(name: Str) -> TestClient {
  as_user(name).with_login(anonymous().post("/join", "name={name}&password={name}+password", :form))
}

fn log_in(name: Str) -> TestClient {
  as_user(name)
    .with_login(anonymous().post("/login", "name={name}&password={name}+password", :form))
}

// Signs someone up, and has the admin put them on the panel.
fn appoint(admin: TestClient, name: Str, roles: Str) -> TestClient {
  person = sign_up(name)
  expect admin.put("/panel/{name}", roles).status() == 200
  person
}

test "an account is of no use until the admin puts it on the panel" {
  with_server(() => {
    (admin, lena) = (log_in("admin"), sign_up("lena"))
    expect anonymous().get("/panel").status() == 401
    expect lena.get("/panel").status() == 403
    expect lena.put("/panel/lena", `{"linguist":true}`).status() == 403
    expect admin.put("/panel/nobody", `{}`).status() == 404
    expect admin.put("/panel/lena", `{"advises":["Not a code"]}`).status() == 400
    expect admin.put("/panel/lena", `{"linguist":true}`).status() == 200

    kill()
    start([])
    expect lena.get("/panel").json_at("panel")
      == `[{"name":"lena","statistician":false,"linguist":true,"advises":[]}]`
  })
}

test "someone who is dismissed can no longer read" {
  with_server(() => {
    admin = log_in("admin")
    lena = appoint(admin, "lena", `{}`)
    expect lena.delete("/panel/lena").status() == 403
    expect admin.delete("/panel/lena").status() == 204
    expect admin.delete("/panel/lena").status() == 404
    expect lena.get("/panel").status() == 403
  })
}
