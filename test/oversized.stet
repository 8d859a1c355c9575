// Sends the built server writes that are too large. Each has to be refused by naming a limit, and
// must save nothing. A scene wouldn't show that one runs out of memory.
import exec
import json
import web
import ./built_server { call, sign_in, start }

const max_body = 32 << 20

// The editions, the releases and the next edition's proposals.
fn stored(client: web.Client) -> List<Text> {
  editions = call(client, "GET", "/editions")
  next = editions.at("editions").items().count() + 1
  proposals = call(client, "GET", "/editions/{next}/proposals")
  [editions.json(), proposals.json(), call(client, "GET", "/releases").json()]
}

fn check_refused(client: web.Client, path: Url, body: Str) {
  before = stored(client)
  request = web.Request { method: "POST", body: :bytes("application/json", body.bytes) }
  :response(reply) = client.send(path, request) else panic("there was no reply")
  message = reply.json().at("message").as_text() else ""
  if reply.status is not 400 | 413 | 422 or not message.bytes.any(byte => byte.is_digit()) {
    panic("{body.first_bytes(150)} got {reply.status}: {message}")
  }

  if stored(client) != before { panic("{body.first_bytes(150)} saved something") }
}

fn repeated(item: Str, times: Int) -> Text { "{item},".repeat(times - 1) + item }

// In these, * stands for the items of a list.
const baseline_of_categories: Str = `{"title":"T","counts":[],"categories":[*]}`

const baseline_of_answers: Str =
  `{"title":"T","counts":[],"categories":[{"code":"a","name":"A","community":"a","answers":[*]}]}`

const split_of_answers: Str = `{"kind":"split","code":"a","into":[`
  + `{"code":"b","name":"B","community":"a","answers":[*]},`
  + `{"code":"c","name":"C","community":"a","answers":[]}]}`

const merge_of_codes: Str =
  `{"kind":"merge","codes":[*],"into":{"code":"b","name":"B","community":"a"}}`

const assignment_to_codes: Str = `{"kind":"assign","answer":"B","to":[*]}`
const freeze_of_ids: Str = `{"title":"T","adopt":[*]}`

fn proposal(changes: Str) -> Text { `{"title":"T","reason":"R","changes":[` + changes + "]}" }

// Matching makes these 1.5, 2 and 3 times as long.
const growing_letters: List<Text> = ["İ", "\u{958}", "\u{1d160}"]

// 50,000 answers of just under 200 bytes, which are mostly this letter.
fn answers_of(letter: Str) -> Text {
  List
    .filled_by(50_000, at => json.quote(letter.repeat(194 / letter.size) + at.zero_pad(6)))
    .join(",")
}

// Fills the body's * with each kind of item in turn: the one that belongs there, and the shortest
// JSON values, which fit most often. Each body is just small enough to be read.
fn check_filled(client: web.Client, path: Url, body: Str, valid_item: Str) {
  for item in [valid_item, `""`, "0", "[]", `{}`] {
    times = (max_body - body.size) / (item.size + 1) / body.count("*")
    check_refused(client, path, body.replace("*", repeated(item, times)))
  }
}

// This has each list of each write that takes a large body.
fn check_every_list(stan: web.Client) {
  (category, row) = (category_of("b"), `{"answer":"","count":0}`)
  check_filled(stan, "/baseline", baseline_of_answers, `"a"`)
  check_filled(stan, "/baseline", baseline_of_categories, category)
  check_filled(stan, "/baseline", `{"title":"T","counts":[*],"categories":[` + category + "]}", row)
  check_filled(stan, "/editions/2/freeze", freeze_of_ids, `"a"`)
  check_filled(stan, "/editions/2/freeze", `{"title":"T","adopt":[],"counts":[*]}`, row)
  check_filled(stan, "/editions/1/releases", `{"title":"T","counts":[*]}`, row)
  check_filled(stan, "/proposals", proposal("*"), `{"kind":"rename","code":"a","name":"B"}`)
  check_filled(stan, "/proposals", proposal(`{"kind":"split","code":"a","into":[*]}`), category)

  // No one list has to be long, since a proposal may have 1,000 changes.
  for change in [split_of_answers, merge_of_codes, assignment_to_codes] {
    for count in [1, 1_000] {
      check_filled(stan, "/proposals", proposal(repeated(change, count)), `"a"`)
    }
  }
}

fn category_of(code: Str, answers: Str = "") -> Text {
  `{"code":"` + code + `","name":"A","community":"a","answers":[` + answers + "]}"
}

// The first split lists far too many answers, and each of the others would have to go through them.
fn flood_and_splits() -> Text {
  flood = List.filled_by(480_000, at => json.quote(at.zero_pad(60))).join(",")
  splits = List.filled_by(1_000, at => {
    parts = [category_of("b{at}", if at == 0 { flood } else { "" }), category_of("c{at}")]
    `{"kind":"split","code":"a` + "{at}" + `","into":[` + parts.join(",") + "]}"
  })

  proposal(splits.join(","))
}

fn main() {
  server = start()
  (admin, stan) = (sign_in("/login", "admin"), sign_in("/join", "stan"))
  _ = call(admin, "PUT", "/panel/stan", `{"statistician":true}`)

  millions = repeated(`"a"`, 6_000_000)
  check_refused(stan, "/baseline", baseline_of_answers.replace("*", millions))
  for letter in growing_letters {
    check_refused(stan, "/baseline", baseline_of_answers.replace("*", answers_of(letter)))
  }

  categories =
    List.filled_by(1_000, at => category_of("a{at}")) + [category_of("a", answers_of("a"))]
  _ = call(stan, "POST", "/baseline", baseline_of_categories.replace("*", categories.join(",")))
  for change in [split_of_answers, merge_of_codes, assignment_to_codes] {
    check_refused(stan, "/proposals", proposal(change.replace("*", millions)))
  }

  check_refused(stan, "/editions/2/freeze", freeze_of_ids.replace("*", millions))
  for letter in growing_letters {
    check_refused(stan, "/proposals", proposal(split_of_answers.replace("*", answers_of(letter))))
  }

  check_every_list(stan)
  check_refused(stan, "/proposals", flood_and_splits())
  check_refused(stan, "/proposals", proposal(repeated(`"a"`, max_body / 4)))
  _ = call(stan, "POST", "/proposals", proposal(split_of_answers.replace("*", answers_of("b"))))

  if exec.stop(server, :term, 10s) is not :exited(0) { panic("the server didn't stop cleanly") }
}
