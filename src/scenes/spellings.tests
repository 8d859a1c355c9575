// Spellings that match are one name or answer, in every reply.
import json
import server/scenarios { TestClient }
import ../changes { Split }
import ../samples { assign, rename }
import ./helpers {
  appoint, approved, awaits, baseline_of, freeze, Office, open_office, open_office_with, propose,
  submit, table_of, with_server,
}

with scenarios

// A first edition whose table has several spellings of each name.
fn spelled_baseline() -> Text {
  categories = [
    samples.definition("quc", "K'iche'", "maya", ["K'iche'"]),
    samples.definition("acr", "Achi", "achi", ["Achi"]),
    samples.definition("haw", "Hawaiian", "hawaiian", ["\u{2bb}Ōlelo Hawai\u{2bb}i"]),
    samples.definition("hbs", "Serbo-Croatian", "balkan", ["Serbo-Croatian"]),
    samples.definition("eng", "English", "english", ["English"]),
  ]

  rows = table_of([
    ("K'iche'", 30),
    ("K\u{2019}iche\u{2019}", 45),
    ("K\u{b4}iche\u{b4}", 5),
    ("Kiche", 4),
    ("Achi", 20),
    ("'Ōlelo Hawai'i", 7),
    ("Serbo-Croatian", 10),
    ("Serbo\u{2013}Croatian", 6),
    ("Serbo Croatian", 2),
    ("English", 90_000),
    ("ＥＮＧＬＩＳＨ", 8),
    ("Englsh", 3),
  ])

  baseline_of(categories, rows)
}

// The scene gets the office, and an adviser for each of that edition's communities.
fn with_spellings(scene: fn(Office, TestClient)) {
  with_server(() => {
    office = open_office_with(spelled_baseline())
    roles = `{"advises":["maya","achi","hawaiian","balkan","english"]}`
    scene(office, appoint(office.admin, "ada", roles))
  })
}

test "an answer is counted however its apostrophes, hyphens and letters were typed" {
  with_spellings((_, ada) => {
    edition = ada.get("/editions/1")
    expect edition.int_at("total") == 90_140 and edition.int_at("unresolved.count") == 9
    for at, (code, count) in [("acr", 20), ("eng", 90_008), ("haw", 7), ("hbs", 16), ("quc", 80)] {
      expect edition.text_at("categories.{at}.code") == code
      expect edition.int_at("categories.{at}.count") == count
    }

    for at, (answer, count) in [("englsh", 3), ("kiche", 4), ("serbo croatian", 2)] {
      expect edition.text_at("unresolved.answers.{at}.answer") == answer
      expect edition.int_at("unresolved.answers.{at}.count") == count
    }

    expect edition.json_at("categories.2.answers") == `["'ōlelo hawai'i"]`
  })
}

// Text that's pasted from a web page or a spreadsheet often has such characters.
test "an invisible character doesn't hide a name from its community, or an answer from its category" {
  with_server(() => {
    Office { stan, .. } = open_office()
    id = propose(stan, [rename("mol", "Romanian\u{200e}")])
    expect awaits(stan, id) == `["linguist","adviser:moldovan","adviser:romanian"]`
    expect stan.get("/proposals/{id}/impact").json_at("ambiguous_names")
      == `[{"name":"romanian","name_of":["mol","ron"],"listed_under":["ron"]}]`
    expect submit(stan, [rename("mol", "\u{200b}")]).text_at("error") == "blank"

    expect freeze(stan, 2, [], counts: table_of([("\u{feff}Romanian", 70)])).status() == 201
    expect stan.get("/editions/2").int_at("unresolved.count") == 0
  })
}

test "a curly apostrophe doesn't hide a name from its community" {
  with_spellings((office, ada) => {
    id = propose(office.stan, [rename("acr", "K\u{2019}iche\u{2019}")])
    expect ada.get("/proposals/{id}").json_at("progress.needs")
      == `["linguist","adviser:achi","adviser:maya"]`
    expect ada.get("/proposals/{id}/impact").json_at("ambiguous_names")
      == `[{"name":"k'iche'","name_of":["acr","quc"],"listed_under":["quc"]}]`
  })
}

test "correcting a name's apostrophes is a pure renaming, and it's shown as it was submitted" {
  with_spellings((office, ada) => {
    id = approved(office, ada, [rename("quc", "K\u{2bc}iche\u{2bc}")])
    (shown, impact) = (ada.get("/proposals/{id}"), ada.get("/proposals/{id}/impact"))
    expect shown.json_at("pure_renaming") == "true"
    expect shown.json_at("progress.needs") == `["linguist","adviser:maya"]`
    expect impact.json_at("moves") == "[]" and impact.json_at("ambiguous_names") == "[]"

    expect freeze(office.stan, 2, [id]).status() == 201
    expect ada.get("/editions/2").text_at("categories.4.name") == "K\u{2bc}iche\u{2bc}"
    past = ada.get("/editions/2/categories/quc/history")
    expect past.int_at("history.0.count") == 80 and past.int_at("history.1.count") == 80
  })
}

test "assigning one spelling of an answer assigns them all" {
  with_spellings((office, ada) => {
    unchanged = submit(office.stan, [assign("K\u{2019}iche\u{2019}", ["quc"])])
    expect unchanged.status() == 422 and unchanged.text_at("error") == "no_change"

    id = propose(office.stan, [assign("K\u{2019}iche\u{2019}", ["acr"])])
    expect ada.get("/proposals/{id}/impact").json_at("moves")
      == `[{"answer":"k'iche'","count":80,"from":"quc","to":"acr","listed_under":["acr"]}]`
  })
}

test "proposals that assign two spellings of one answer overlap" {
  with_spellings((office, ada) => {
    plain = approved(office, ada, [assign("Ga'dang", ["acr"])])
    wide = approved(office, ada, [assign("Ｇａ\u{ff40}ｄａｎｇ", ["haw"])])
    expect ada.get("/proposals/{plain}").json_at("progress.overlaps") == json.encode([wide])
    expect ada.get("/proposals/{wide}").json_at("progress.overlaps") == json.encode([plain])

    refused = freeze(office.stan, 2, [plain, wide])
    expect refused.status() == 409 and refused.text_at("error") == "overlap"
  })
}

test "a past count says how many of its people were unresolved in that edition" {
  with_spellings((office, ada) => {
    id = approved(office, ada, [assign("Englsh", ["eng"])])
    rows = table_of([("English", 95_000), ("Englsh", 5)])
    expect freeze(office.stan, 2, [id], counts: rows).status() == 201

    past = ada.get("/editions/2/categories/eng/history")
    expect past.json_at("history.0")
      == `{"edition":1,"counts_from":1,"release":0,"categories":["eng"],"unresolved":3,"count":90011}`
    expect past.json_at("history.1")
      == `{"edition":2,"counts_from":2,"release":0,"categories":["eng"],"unresolved":0,"count":95005}`
  })
}

test "a split's part has neither a count nor any unresolved people before the split" {
  with_spellings((office, ada) => {
    into = [
      samples.definition("srp", "Serbian", "balkan", ["Serbo\u{2014}Croatian"]),
      samples.definition("hrv", "Croatian", "balkan", ["Serbo Croatian"]),
    ]
    id = approved(office, ada, [:split(Split { code: "hbs", into })])
    expect freeze(office.stan, 2, [id]).status() == 201

    past = ada.get("/editions/2/categories/srp/history")
    expect past.json_at("history.0")
      == `{"edition":1,"counts_from":1,"release":0,"categories":[],"unresolved":null,"count":null}`
    expect past.json_at("history.1")
      == `{"edition":2,"counts_from":1,"release":0,"categories":["srp"],"unresolved":0,"count":16}`
  })
}
