// Appointing and dismissing the panel.
import server/scenarios { anonymous, kill, start }
import ./helpers { appoint, log_in, sign_up, with_server }

with scenarios

test "an account is of no use until the admin puts it on the panel" {
  with_server(() => {
    (admin, lena) = (log_in("admin"), sign_up("lena"))
    expect anonymous().get("/panel").status() == 401
    expect lena.get("/panel").status() == 403
    expect lena.put("/panel/lena", `{"linguist":true}`).status() == 403
    expect admin.put("/panel/nobody", `{}`).status() == 404
    expect admin.put("/panel/lena", `{"advises":["Not a code"]}`).status() == 400
    expect admin.put("/panel/lena", `{"linguist":true}`).status() == 200

    kill()
    start([])
    expect lena.get("/panel").json_at("panel")
      == `[{"name":"lena","statistician":false,"linguist":true,"advises":[]}]`
  })
}

test "someone who is dismissed can no longer read" {
  with_server(() => {
    admin = log_in("admin")
    lena = appoint(admin, "lena", `{}`)
    expect lena.delete("/panel/lena").status() == 403
    expect admin.delete("/panel/lena").status() == 204
    expect admin.delete("/panel/lena").status() == 404
    expect lena.get("/panel").status() == 403
  })
}
