// Who the admin is after each start, by ADMIN_NAME and ADMIN_PASSWORD.
import json
import server/members
import server/saved_state
import server/scenarios {
  Reply, TestClient, anonymous, as_user, checkpoint, count_writes_containing, send_sigterm, start,
  start_command,
}
import ../main
import ../samples { rename }
import ../state { database }
import ./helpers {
  appoint, approve, log_in, Office, open_office, propose, put_series, sign_up, with_server,
}

with scenarios

table AdminName | text: Str {
  admin         | "admin"
  capitals      | "ADMIN"
  boss          | "boss"
  stan          | "stan"
  invalid       | "a/b"
  missing       | ""
}

table AdminPassword | text: Str {
  first             | "admin password"
  second            | "second long password"
  third             | "third long password"
  short             | "short"
  missing           | ""
}

type Starts = List<(AdminName, AdminPassword)> where it.size <= 6

// A plain model of the accounts. Each session is its account's name, its client and whether it has
// ended.
data Accounts { admin: Text, passwords: Map<Text, Text>, sessions: List<(Text, TestClient, Bool)> }

// Returns whether the service starts.
fn Accounts.start(edit self, given: AdminName, password: AdminPassword) -> Bool {
  if given is :missing or password is :missing { return true }
  name = given.text.lower_ascii()
  if given is :invalid or password is :short or (@passwords.has(name) and name != @admin) {
    return false
  }

  for edit session in @sessions {
    if session.0 == name and @passwords[name] != password.text { session.2 = true }
  }

  @passwords[name] = password.text
  @admin = name
  true
}

fn try_password(name: Str, password: Str) -> Reply {
  anonymous().post("/login", json.object().put("name", name).put("password", password).finish())
}

// An empty setting is a missing one.
fn restart(name: Str, password: Str) { start(["ADMIN_NAME={name}", "ADMIN_PASSWORD={password}"]) }

// Returns what the service said as it refused to start. It's then started with neither setting.
fn refused_start(name: Str, password: Str) -> Text {
  restart("", "")
  send_sigterm()
  process = start_command("ADMIN_NAME='{name}' ADMIN_PASSWORD='{password}'")
  expect process.wait_for_exit(10s) == 2
  start([])
  process.stderr()
}

// Earlier versions added an admin for each name that they were started with, and kept no hash.
fn add_old_admin() {
  with saved_state.Store = database.open() {
    members.add_admin_from_env("OLD_NAME", "OLD_PASSWORD", database)
    database.close()
  }
}

fn main_after_old_admin() -> u8 {
  add_old_admin() catch _ { return 1 }
  main.main()
}

test "a new ADMIN_PASSWORD ends the old one, and its sessions" {
  with_server(() => {
    (admin, stan) = (log_in("admin"), sign_up("stan"))
    restart("admin", "admin password")
    expect admin.put("/panel/stan", `{}`).status() == 200

    restart("admin", "second long password")
    expect admin.get("/panel").status() == 401
    expect try_password("admin", "admin password").status() == 401
    renewed = as_user("admin").with_login(try_password("admin", "second long password"))
    expect renewed.put("/panel/stan", `{}`).status() == 200 and stan.get("/panel").status() == 200
  })
}

test "a new ADMIN_NAME makes the old admin an ordinary account" {
  with_server(() => {
    admin = log_in("admin")
    _ = appoint(admin, "lena", `{"linguist":true}`)
    restart("boss", "boss password")
    expect admin.delete("/panel/lena").status() == 403 and admin.get("/panel").status() == 403
    expect log_in("admin").delete("/panel/lena").status() == 403
    expect log_in("boss").delete("/panel/lena").status() == 204
  })
}

test "a former admin keeps its place on the panel, its series and its reviews, but no power" {
  with_server(() => {
    Office { admin, stan, .. } = open_office()
    id = propose(stan, [rename("sme", "Northern Sámi")])
    expect admin.put("/panel/admin", `{"linguist":true}`).status() == 200
    expect put_series(admin, "europe", "admin", ["sme"]).status() == 200
    expect approve(admin, id).status() == 201
    paths: List<Text> = ["/panel", "/series", "/proposals/{id}/reviews"]
    kept = paths.map(path => stan.get(path).body)

    restart("boss", "boss password")
    expect paths.map(path => stan.get(path).body) == kept
    for former in [admin, log_in("admin")] {
      expect former.get("/editions/1").status() == 200
      expect former.delete("/panel/lena").status() == 403
      expect put_series(former, "asia", "lena", ["zho"]).status() == 403
    }
  })
}

test "neither a former admin nor a statistician can be named as the admin" {
  with_server(() => {
    _ = appoint(log_in("admin"), "stan", `{"statistician":true}`)
    restart("boss", "boss password")
    for name in ["stan", "admin"] {
      expect refused_start(name, "boss password").contains("an ordinary account")
      expect log_in("boss").put("/panel/boss", `{}`).status() == 200
      expect log_in(name).put("/panel/stan", `{}`).status() == 403
    }
  })
}

test "a start that's refused says why, and changes no account" {
  with_server(() => {
    (admin, _) = (log_in("admin"), sign_up("stan"))
    for (name, password, reason) in [
      ("STAN", "second long password", "ADMIN_NAME: an ordinary account has that name"),
      ("a/b", "second long password", "ADMIN_NAME: joining would refuse that name"),
      ("admin", "short", "ADMIN_PASSWORD: it"),
      ("boss", "Password123", "ADMIN_PASSWORD: it's one of the most common"),
      ("Head of Census", "head of census ", "ADMIN_PASSWORD: it can't be the same as ADMIN_NAME"),
    ] {
      expect refused_start(name, password).contains(reason)
      expect admin.put("/panel/stan", `{}`).status() == 200
      expect try_password(name, password).status() != 200
    }

    restart("admin", "admin password")
    expect admin.put("/panel/stan", `{}`).status() == 200
  })
}

test "a start with the same settings has nothing to save, so it works on a full disk" {
  with_server(() => {
    admin = log_in("admin")
    send_sigterm()
    scenarios.set_disk_fault(:full, optional: true)
    start([])
    expect admin.get("/panel").status() == 200
  })
}

test "a new service doesn't start with an admin's name and no password" {
  scenarios.run(main.main, autostart: false, () => {
    process = start_command("ADMIN_NAME=admin")
    expect process.wait_for_exit(10s) == 2 and process.stderr().contains("ADMIN_PASSWORD")
  })
}

test "of several admins in older data, only the named one is left, with the new password" {
  scenarios.run(
    main_after_old_admin,
    settings: ["OLD_NAME=boss", "OLD_PASSWORD=boss password"],
    () => {
      start(["OLD_NAME=admin", "OLD_PASSWORD=admin password"])
      (boss, admin) = (log_in("boss"), log_in("admin"))
      expect boss.put("/panel/boss", `{}`).status() == 200

      restart("admin", "second long password")
      expect admin.get("/panel").status() == 401
      expect try_password("admin", "admin password").status() == 401
      expect boss.get("/panel").status() == 200 and boss.delete("/panel/boss").status() == 403
      renewed = as_user("admin").with_login(try_password("admin", "second long password"))
      expect renewed.delete("/panel/boss").status() == 204
    },
  )
}

// This runs many times, with a crash, a power loss, a full disk or a failed sync at each write.
test "whatever fails as it starts, the settings then hold, and no password is saved or logged" {
  set_time_limit(5m)
  with_server(() => {
    (admin, since) = (log_in("admin"), checkpoint())
    simulate(() => restart("admin", "second long password"))
    expect admin.get("/panel").status() == 401
    renewed = as_user("admin").with_login(try_password("admin", "second long password"))

    simulate(() => restart("boss", "boss password"))
    expect renewed.get("/panel").status() == 403 and log_in("boss").get("/panel").status() == 200
    for password in ["second long password", "boss password"] {
      expect count_writes_containing(password) == 0 and since.places_reached(password).is_empty()
    }
  })
}

test "after any starts, only the last named account is an admin, and only by its last password" (
  starts: Starts,
) {
  set_time_limit(5m)
  with_server(() => {
    var accounts = Accounts {
      admin: "admin",
      passwords: Map.of_pairs([("admin", "admin password"), ("stan", "stan password")]),
      sessions: [("admin", log_in("admin"), false), ("stan", sign_up("stan"), false)],
    }

    for (given, password) in starts {
      if accounts.start(given, password) {
        restart(given.text, password.text)
      } else {
        expect refused_start(given.text, password.text).contains("error: ADMIN_")
      }

      for name in ["admin", "boss", "stan"] {
        for tried in AdminPassword.all[..4].map(other => other.text) + ["stan password"] {
          reply = try_password(name, tried)
          is_right = accounts.passwords.get(name) == tried
          expect reply.status() == if is_right { 200 } else { 401 }
          if is_right {
            accounts.sessions.push((name, as_user(name).with_login(reply), false))
          }
        }
      }

      for (name, client, has_ended) in accounts.sessions {
        expect client.put("/panel/stan", `{}`).status()
          == if has_ended { 401 } else if name == accounts.admin { 200 } else { 403 }
      }
    }
  })
}
