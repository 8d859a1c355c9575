// Starts and calls the built server, for the scripts in this folder.
import exec
import json
import settings
import web

const password: Str = "a long password"

pub fn start() -> exec.Child {
  program = settings.program("PROGRAM") else panic("PROGRAM isn't set")
  options = exec.Start {
    output: :pipe,
    error: :inherit,
    env: [
      exec.Variable { name: "ADMIN_NAME", value: "admin" },
      exec.Variable { name: "ADMIN_PASSWORD", value: password },
    ],
    overrides: exec.any_environment(),
  }

  :started(server) = exec.start(program, options) else panic("the server didn't start")
  if Exec.stream(server, :output)?.next() is none { panic("the server didn't start") }
  server
}

// Fails unless the response is a 2xx.
pub fn call(client: web.Client, method: Str, path: Url, body: Str = "") -> json.Doc {
  content: web.Body = if body.is_empty() { :empty } else { :bytes("application/json", body.bytes) }
  json.parse(client.request(path, web.Request { method, body: content, max_body: 128 << 20 }).body)
}

pub fn sign_in(path: Url, name: Str) -> web.Client {
  url = settings.url("URL") else panic("URL isn't set")
  var client = web.Client { site: web.site(url), timeout: 60s }
  login = json.object().put("name", name).put("password", password).finish()
  client.auth = web.bearer_from_secret(call(client, "POST", path, login).at("token").text(), url)
  client
}
