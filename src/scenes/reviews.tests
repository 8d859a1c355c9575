// Whose reviews a proposal needs, and the record of them.
import server/scenarios
import ../samples { rename, split_chinese }
import ./helpers {
  appoint, appoint_adviser, approve, awaits, dissent, freeze, Office, open_office, propose,
  put_series, release, with_server,
}

with scenarios

test "a split awaits a linguist, each community's adviser and each affected series' owner" {
  with_server(() => {
    Office { admin, stan, lena } = open_office()
    mei = appoint(admin, "mei", `{"advises":["chinese","mandarin","sami"]}`)
    (olga, otto) = (appoint(admin, "olga", `{}`), appoint(admin, "otto", `{}`))
    id = propose(stan, [split_chinese()])
    expect put_series(admin, "asia", "olga", ["zho", "ton"]).status() == 200
    expect put_series(admin, "europe", "otto", ["ron", "sme"]).status() == 200
    expect awaits(stan, id)
      == `["linguist","adviser:cantonese","adviser:chinese","adviser:mandarin","owner:asia"]`

    expect approve(otto, id).text_at("error") == "no_seat" and approve(admin, id).status() == 403
    expect approve(mei, id).json_at("seats") == `["adviser:chinese","adviser:mandarin"]`
    expect approve(lena, id).status() == 201 and dissent(olga, id).status() == 201
    expect awaits(stan, id) == `["adviser:cantonese"]`
  })
}

test "a pure renaming awaits its adviser, and no series owner" {
  with_server(() => {
    Office { admin, stan, .. } = open_office()
    expect put_series(admin, "europe", "lena", ["sme"]).status() == 200
    expect awaits(stan, propose(stan, [rename("sme", "Northern Sámi")]))
      == `["linguist","adviser:sami"]`
  })
}

test "an author only reviews their own proposal for a series that they own" {
  with_server(() => {
    Office { admin, .. } = open_office()
    max = appoint(admin, "max", `{"statistician":true,"linguist":true,"advises":["chinese"]}`)
    id = propose(max, [split_chinese()])
    expect approve(max, id).status() == 403
    expect put_series(admin, "asia", "max", ["zho"]).status() == 200
    expect approve(max, id).json_at("seats") == `["owner:asia"]`
  })
}

test "a review only counts for a seat that its author held then, and still holds" {
  with_server(() => {
    Office { admin, stan, lena } = open_office()
    id = propose(stan, [rename("sme", "Northern Sámi")])
    expect approve(lena, id).status() == 201 and awaits(stan, id) == `["adviser:sami"]`
    expect admin.put("/panel/lena", `{"advises":["sami"]}`).status() == 200
    expect awaits(stan, id) == `["linguist","adviser:sami"]`
    expect stan.get("/proposals/{id}/reviews").json_at("reviews.0.seats") == `["linguist"]`
  })
}

test "a review keeps the number of the newest release, for any edition, and counts after another" {
  with_server(() => {
    Office { admin, stan, lena } = open_office()
    expect freeze(stan, 2, []).status() == 201
    id = propose(stan, [rename("sme", "Northern Sámi")])
    expect approve(lena, id).int_at("as_of") == 0
    expect release(stan, 2, []).status() == 201 and release(stan, 1, []).status() == 201
    expect dissent(appoint_adviser(admin), id).int_at("as_of") == 2
    expect release(stan, 2, samples.rows()).status() == 201

    given = stan.get("/proposals/{id}/reviews")
    expect (given.int_at("reviews.0.as_of"), given.int_at("reviews.1.as_of")) == (0, 2)
    expect stan.get("/editions/3/dissent").int_at("reviews.0.as_of") == 2
    expect freeze(stan, 3, [id]).status() == 201
  })
}

test "a dissent outlasts a change of mind, a withdrawal and a dismissal" {
  with_server(() => {
    Office { admin, stan, lena } = open_office()
    id = propose(stan, [split_chinese()])
    expect lena.post("/proposals/{id}/reviews", `{"verdict":"dissent"}`).status() == 400
    expect dissent(lena, id).status() == 201
    for _ in 1..20 { expect approve(lena, id).status() == 201 }

    expect approve(lena, id).text_at("error") == "too_many"
    expect stan.post("/proposals/{id}/withdraw", "").status() == 204
    expect approve(lena, id).text_at("error") == "not_open"
    expect admin.delete("/panel/lena").status() == 204

    record = stan.get("/editions/2/dissent")
    expect record.int_at("reviews.size") == 1 and record.text_at("reviews.0.reviewer") == "lena"
    first = stan.get("/proposals/{id}/reviews?limit=15")
    expect first.text_at("reviews.0.comment") == "We weren't asked."
    expect stan.get("/proposals/{id}/reviews?from={first.text_at("next")}").int_at("reviews.size")
      == 5
  })
}

test "a dissent's comment can't be just an invisible character, but keeps one beside its words" {
  with_server(() => {
    Office { stan, lena, .. } = open_office()
    path = "/proposals/{propose(stan, [split_chinese()])}/reviews"
    expect lena.post(path, `{"verdict":"dissent","comment":"\u200b"}`).status() == 400
    expect stan.get(path).int_at("reviews.size") == 0
    expect lena.post(path, `{"verdict":"dissent","comment":"No\u200b"}`).status() == 201
    expect stan.get(path).text_at("reviews.0.comment") == "No\u{200b}"
  })
}
