// Sends the built server writes that are too large. Each has to be refused by naming a limit, and
// must save nothing. A scene wouldn't show that one runs out of memory.
import exec
import json
import web
import ./built_server { call, sign_in, start }

// The editions, the releases and the next edition's proposals.
fn stored(client: web.Client) -> List<Text> {
  editions = call(client, "GET", "/editions")
  next = editions.at("editions").items().count() + 1
  proposals = call(client, "GET", "/editions/{next}/proposals")
  [editions.json(), proposals.json(), call(client, "GET", "/releases").json()]
}

fn check_refused(client: web.Client, path: Url, body: Str) {
  before = stored(client)
  request = web.Request { method: "POST", body: :bytes("application/json", body.bytes) }
  :response(reply) = client.send(path, request) else panic("there was no reply")
  message = reply.json().at("message").as_text() else ""
  if reply.status is not 400 | 413 | 422 or not message.bytes.any(byte => byte.is_digit()) {
    panic("{body.first_bytes(150)} got {reply.status}: {message}")
  }

  if stored(client) != before { panic("{body.first_bytes(150)} saved something") }
}

fn repeated(item: Str, times: Int) -> Text { "{item},".repeat(times - 1) + item }

// In these, * stands for the items of a list.
const baseline_of_answers: Str =
  `{"title":"T","counts":[],"categories":[{"code":"a","name":"A","community":"a","answers":[*]}]}`

const split_of_answers: Str = `{"kind":"split","code":"a","into":[`
  + `{"code":"b","name":"B","community":"a","answers":[*]},`
  + `{"code":"c","name":"C","community":"a","answers":[]}]}`

const merge_of_codes: Str =
  `{"kind":"merge","codes":[*],"into":{"code":"b","name":"B","community":"a"}}`

const assignment_to_codes: Str = `{"kind":"assign","answer":"B","to":[*]}`
const freeze_of_ids: Str = `{"title":"T","adopt":[*]}`

fn proposal(changes: Str) -> Text { `{"title":"T","reason":"R","changes":[` + changes + "]}" }

// 50,000 answers of just under 200 bytes, which are mostly this letter.
fn answers_of(letter: Str) -> Text {
  List
    .filled_by(50_000, at => json.quote(letter.repeat(194 / letter.size) + at.zero_pad(6)))
    .join(",")
}

fn main() {
  server = start()
  (admin, stan) = (sign_in("/login", "admin"), sign_in("/join", "stan"))
  _ = call(admin, "PUT", "/panel/stan", `{"statistician":true}`)

  millions = repeated(`"a"`, 6_000_000)
  check_refused(stan, "/baseline", baseline_of_answers.replace("*", millions))
  _ = call(stan, "POST", "/baseline", baseline_of_answers.replace("*", answers_of("a")))
  for change in [split_of_answers, merge_of_codes, assignment_to_codes] {
    check_refused(stan, "/proposals", proposal(change.replace("*", millions)))
  }

  check_refused(stan, "/editions/2/freeze", freeze_of_ids.replace("*", millions))

  // Matching makes this letter twice as long.
  check_refused(stan, "/proposals", proposal(split_of_answers.replace("*", answers_of("\u{958}"))))
  _ = call(stan, "POST", "/proposals", proposal(split_of_answers.replace("*", answers_of("b"))))

  if exec.stop(server, :term, 10s) is not :exited(0) { panic("the server didn't stop cleanly") }
}
