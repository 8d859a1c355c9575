// Loading the first edition, and freezing later ones.
import json
import tasks
import server/scenarios { kill, start }
import ../samples { assign, merge, rename, split_chinese, split_chitonga }
import ./helpers {
  appoint, appoint_adviser, approve, approved, awaits, baseline, baseline_of, counts_at, dissent,
  freeze, log_in, Office, open_office, open_welsh_office, propose, put_series, submit, with_server,
}

with scenarios

test "a statistician loads the first edition, once" {
  with_server(() => {
    admin = log_in("admin")
    (stan, lena) = (appoint(admin, "stan", `{"statistician":true}`), appoint(admin, "lena", `{}`))
    expect lena.get("/editions").int_at("editions.size") == 0
    expect lena.get("/editions/1").status() == 404
    expect lena.post("/baseline", baseline()).status() == 403
    expect stan.post("/baseline", baseline().replace("400", "-400")).status() == 400
    expect stan.post("/baseline", baseline().replace(`"mol"`, `"ron"`)).text_at("message")
      == "The code ron has already been used."
    expect stan.post("/baseline", baseline()).status() == 201
    expect stan.post("/baseline", baseline()).text_at("error") == "already_frozen"

    kill()
    start([])
    expect lena.get("/editions").text_at("editions.0.title") == "Census 2011"
    edition = lena.get("/editions/1")
    expect edition.int_at("total") == 1050 and edition.int_at("unresolved.count") == 11
    expect edition.json_at("categories.5")
      == `{"code":"zho","name":"Chinese","community":"chinese","origins":[],"answers":["cantonese","chinese","mandarin"],"count":900}`
    expect edition.json_at("unresolved.answers.2")
      == `{"answer":"tonga","count":6,"listed_under":["toi","ton"]}`
    expect edition.json_at("ambiguous_names")
      == `[{"name":"tonga","name_of":[],"listed_under":["toi","ton"]}]`
  })
}

test "a baseline needs a category, though its table may be empty" {
  with_server(() => {
    stan = appoint(log_in("admin"), "stan", `{"statistician":true}`)
    expect stan.post("/baseline", baseline_of([], [])).status() == 400
    expect stan.get("/editions").int_at("editions.size") == 0
    expect stan.post("/baseline", baseline_of(samples.definitions()[..1], [])).status() == 201
  })
}

test "only a frozen or the next edition has proposals and dissent, and only the next can be frozen" {
  with_server(() => {
    stan = appoint(log_in("admin"), "stan", `{"statistician":true}`)
    lists: List<Text> = ["proposals", "dissent"]
    for list in lists {
      expect [0, 1, 2].map(number => stan.get("/editions/{number}/{list}").status())
        == [404, 200, 404]
    }

    early = freeze(stan, 1, [])
    expect early.status() == 409 and early.text_at("error") == "no_baseline"
    expect stan.post("/baseline?x=1", baseline()).status() == 201  // A write ignores its query.
    for list in lists {
      expect [1, 2, 3].map(number => stan.get("/editions/{number}/{list}").status())
        == [200, 200, 404]
    }

    late = freeze(stan, 1, [])
    expect late.status() == 409 and late.text_at("error") == "already_frozen"
    expect freeze(stan, 0, []).status() == 404 and freeze(stan, 3, []).status() == 404
  })
}

test "a renaming can't be frozen until its adviser has reviewed it, if only to dissent" {
  with_server(() => {
    Office { admin, stan, lena } = open_office()
    id = propose(stan, [rename("sme", "Northern Sámi")])
    expect approve(lena, id).status() == 201
    expect freeze(stan, 2, [id]).text_at("message")
      == "A review is missing: adviser:sami, for proposal {id}."

    ada = appoint_adviser(admin)
    expect dissent(ada, id).status() == 201
    expect freeze(lena, 2, [id]).status() == 403 and freeze(stan, 3, [id]).status() == 404
    expect freeze(stan, 2, [id]).status() == 201
    expect freeze(stan, 2, [id]).text_at("error") == "already_frozen"
    expect approve(ada, id).text_at("error") == "not_open"

    kill()
    start([])
    expect lena.get("/proposals/{id}").text_at("status") == "adopted"
    expect lena.get("/editions/1").text_at("categories.2.name") == "Lappish"
    expect lena.get("/editions/2").text_at("categories.2.name") == "Northern Sámi"
    expect lena.get("/editions/2/dissent").text_at("reviews.0.comment") == "We weren't asked."
  })
}

test "an answer that a split leaves to another category needs that one's adviser and owner" {
  with_server(() => {
    office = open_office()
    (admin, stan) = (office.admin, office.stan)
    id = approved(office, appoint(admin, "bina", `{"advises":["batonga"]}`), [split_chitonga()])
    impact = stan.get("/proposals/{id}/impact")
    expect impact.json_at("moves.1")
      == `{"answer":"tonga","count":6,"from":null,"to":"ton","listed_under":["ton"]}`
    expect impact.json_at("lost_comparisons")
      == `{"discontinued":["ton"],"without_history":["plateau","valley"]}`

    tevita = appoint(admin, "tevita", `{"advises":["tongan"]}`)
    expect put_series(admin, "pacific", "tevita", ["ton"]).status() == 200
    expect awaits(stan, id) == `["adviser:tongan","owner:pacific"]`
    expect freeze(stan, 2, [id]).text_at("error") == "not_reviewed"
    expect approve(tevita, id).status() == 201 and freeze(stan, 2, [id]).status() == 201

    tongan = stan.get("/editions/2")
    expect tongan.text_at("categories.4.code") == "ton"
      and tongan.int_at("categories.4.count") == 46
  })
}

test "an edition adopts proposals that don't overlap, and the rest lapse" {
  with_server(() => {
    office = open_office()
    (stan, ada) = (office.stan, appoint_adviser(office.admin))
    split = approved(office, ada, [split_chinese()])
    hakka = approved(office, ada, [assign("Hakka", ["zho"])])
    merged = approved(office, ada, [merge("ron", "mol", "both", "romanian")])
    expect freeze(stan, 2, [split, merged, hakka]).text_at("error") == "overlap"
    expect freeze(stan, 2, [split, "unknown"]).status() == 404
    expect freeze(stan, 2, [split, merged, split]).int_at("adopted.size") == 2

    edition = stan.get("/editions/2")
    expect edition.int_at("total") == 1050 and edition.int_at("unresolved.count") == 111
    expect edition.json_at("categories.0.origins") == `["mol","ron"]`
    expect stan.get("/proposals/{hakka}").text_at("status") == "lapsed"
    expect freeze(stan, 3, [hakka]).text_at("error") == "not_open"
    expect stan.get("/proposals/{split}/impact").int_at("moves.size") == 3
  })
}

test "a change that's already true needs no review, and holds no other back" {
  with_server(() => {
    Office { stan, lena, .. } = open_welsh_office()
    renaming = propose(stan, [rename("eng", "Saesneg"), assign("Cornish", ["oth"])])
    moving = propose(stan, [assign("Cornish", ["cym"])])
    shown = lena.get("/proposals/{renaming}")
    expect shown.json_at("pure_renaming") == "true"
    expect shown.json_at("progress.needs") == `["linguist","adviser:english"]`
    for id in [renaming, moving] {
      expect lena.get("/proposals/{id}").json_at("progress.overlaps") == "[]"
      expect approve(lena, id).status() == 201
    }

    expect freeze(stan, 2, [renaming, moving]).status() == 201
    expect counts_at(lena, "/editions/2")
      == "cym 505, eng 9000, oth 8, unresolved 0 of 9513 from 1 release 0"
  })
}

test "a withdrawn proposal can't be adopted, even with every review" {
  with_server(() => {
    office = open_office()
    id = approved(office, appoint_adviser(office.admin), [split_chinese()])
    expect office.stan.post("/proposals/{id}/withdraw", "").status() == 204
    expect freeze(office.stan, 2, [id]).text_at("error") == "not_open"
  })
}

// With `only: []` there are no faults, and just the order of the server's tasks changes.
test "of two freezes at once, one makes the edition" {
  with_server(() => {
    office = open_office()
    (stan, ada) = (office.stan, appoint_adviser(office.admin))
    ids = [
      approved(office, ada, [split_chinese()]),
      approved(office, ada, [assign("Hakka", ["zho"])]),
    ]
    statuses =
      simulate(only: [], () => tasks.map_index(2, at => freeze(stan, 2, [ids[at]]).status()))
    expect statuses.sorted() == [201, 409]
    winner = if statuses[0] == 201 { ids[0] } else { ids[1] }
    expect stan.get("/editions").json_at("editions.1.adopted") == json.encode([winner])
  })
}

test "a withdrawal, a dissent or a proposal that races a freeze comes before it or is refused" {
  with_server(() => {
    office = open_office()
    (stan, ada) = (office.stan, appoint_adviser(office.admin))
    id = approved(office, ada, [split_chinese()])
    replies = simulate(only: [], () => tasks.map_index(4, at => match at {
      0 => freeze(stan, 2, [id])
      1 => stan.post("/proposals/{id}/withdraw", "")
      2 => dissent(ada, id)
      else => submit(stan, [assign("Hakka", ["zho"])])
    }))

    is_frozen = replies[0].status() == 201
    expect (replies[0].status(), replies[1].status())
      == if is_frozen { (201, 409) } else { (409, 204) }
    expect stan.get("/proposals/{id}").text_at("status")
      == if is_frozen { "adopted" } else { "withdrawn" }
    expect replies[2].status() is 201 | 409
    expect stan.get("/editions/2/dissent").int_at("reviews.size") == Int(replies[2].status() == 201)

    // The late proposal names a category that the next edition doesn't have.
    expect replies[3].status() is 201 | 409 | 422
    if is_frozen {
      expect stan.get("/editions/3/proposals").int_at("proposals.size") == 0
    }
  })
}

// This runs many times, with a crash, a power loss, a full disk or a failed sync at each write.
test "whatever fails, a dissent is kept once, and a freeze happens whole or not at all" {
  set_time_limit(5m)
  with_server(() => {
    office = open_office()
    (stan, ada) = (office.stan, appoint_adviser(office.admin))
    expect put_series(office.admin, "asia", "lena", ["zho"]).status() == 200
    id = approved(office, ada, [split_chinese()])
    retrying = ada.with_header("idempotency-key", "dissent")
    (dissented, frozen) = simulate(() => (dissent(retrying, id), freeze(stan, 2, [id])))

    is_frozen = stan.get("/editions").int_at("editions.size") == 2
    if frozen.end is :status(201) { expect is_frozen }
    expect stan.get("/series").json_at("series.0.categories")
      == if is_frozen { `["cmn","yue"]` } else { `["zho"]` }
    if dissented.end is :status(201) or not is_frozen {
      expect dissent(retrying, id).status() == 201
      expect stan.get("/editions/2/dissent").int_at("reviews.size") == 1
    }
  })
}
