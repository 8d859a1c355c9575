// Writes that are refused as blank, too large or too many.
import json
import server/scenarios
import ../changes { Change, Split }
import ../samples { assign, merge, rename, split_chinese }
import ./helpers {
  appoint, baseline, baseline_of, freeze, log_in, Office, open_office, open_welsh_office, proposal,
  propose, put_series, release, submit, table_of, with_server,
}

with scenarios

test "each title, reason, comment and series' name is refused if it's blank, just as spaces are" {
  with_server(() => {
    Office { admin, stan, lena } = open_office()
    reviews = "/proposals/{propose(stan, [split_chinese()])}/reviews"
    renaming = proposal([rename("sme", "Sámi")])
    escaped: List<Text> = [`\u200b`, `\u200b \u2060`, `\ufeff\u00a0\u00ad\n`, `\u0000`, `\u3164`]
    unescaped: List<Text> = ["\u{200b}", "\u{200b} \u{2060}"]
    for (writer, method, path, body, status) in [
      (stan, "POST", "/baseline", baseline().replace("Census 2011", "*"), 409),
      (stan, "POST", "/proposals", renaming.replace("A proposal", "*"), 201),
      (stan, "POST", "/proposals", renaming.replace("Speakers asked.", "*"), 201),
      (lena, "POST", reviews, `{"verdict":"dissent","comment":"*"}`, 201),
      (lena, "POST", reviews, `{"verdict":"approve","comment":"*"}`, 201),
      (admin, "PUT", "/series/asia", `{"name":"*","owner":"lena","categories":["zho"]}`, 200),
      (stan, "POST", "/editions/1/releases", `{"title":"*","counts":[]}`, 201),
      (stan, "POST", "/editions/2/freeze", `{"title":"*","adopt":[]}`, 201),
    ] {
      spaces = writer.call(method, path, body.replace("*", "  "))
      for blank in escaped + unescaped {
        refused = writer.call(method, path, body.replace("*", blank))
        expect refused.status() == 400 and refused.body == spaces.body
      }

      expect writer.call(method, path, body.replace("*", ` No\u200b`)).status() == status
    }

    expect stan.get("/editions").text_at("editions.1.title") == " No\u{200b}"
  })
}

test "a write that's too large is told the limit" {
  set_time_limit(2m)
  with_server(() => {
    Office { admin, stan, .. } = open_office()
    long = submit(stan, [assign("\u{958}".repeat(34), ["sme"])])
    expect long.status() == 422 and long.text_at("message").contains("200 bytes")
    padded = admin.put("/panel/stan", `{}` + " ".repeat(64 << 10))
    expect padded.status() == 413 and padded.text_at("message").contains("64 KiB")

    // The body, its title and its list are three more values.
    expect freeze(stan, 2, List.filled(499_997, "a")).status() == 404
    many = freeze(stan, 2, List.filled(499_998, "a"))
    expect many.status() == 413 and many.text_at("message").contains("500000 JSON values")
  })
}

test "a listed answer has to fit as it's written and as it's matched, and a table's only as written" {
  with_server(() => {
    Office { stan, .. } = open_welsh_office()
    growing = "\u{958}".repeat(34)
    for (answer, status, code) in [
      ("a".repeat(201), 400, "bad_request"),
      (growing, 422, "too_large"),
      ("\u{200b}", 422, "blank"),
    ] {
      refused = stan.post("/proposals", proposal([assign("*", ["cym"])]).replace("*", answer))
      expect refused.status() == status and refused.text_at("error") == code
    }

    expect release(stan, 1, table_of([(growing, 7)])).status() == 201
    shown = stan.get("/editions/1")
    expect shown.int_at("unresolved.count") == 7
    expect shown.text_at("unresolved.answers.0.answer").size == 204
  })
}

test "a large write is refused for its caller's role, then for its body, and only then for its path" {
  set_time_limit(2m)
  with_server(() => {
    Office { stan, lena, .. } = open_office()
    zeros = json.encode(List.filled(500_000, 0))
    for path in ["/baseline", "/proposals", "/editions/9/freeze", "/editions/9/releases"] {
      for (body, status, code) in [("\{", 400, "bad_request"), (zeros[..], 413, "too_large")] {
        (forbidden, refused) = (lena.post(path, body), stan.post(path, body))
        expect forbidden.status() == 403 and forbidden.text_at("error") == "not_statistician"
        expect refused.status() == status and refused.text_at("error") == code
      }
    }
  })
}

// Its lists are just over the limit. test/oversized.stet sends those of six million.
test "a list that's too long is 413 wherever it is in a body, and saves nothing" {
  set_time_limit(2m)
  with_server(() => {
    early = appoint(log_in("admin"), "early", `{"statistician":true}`)
    many = `"a",`.repeat(500_000) + `"a"`
    flooded = samples.definition("cmn", "Mandarin", "chinese", ["x"])
    expect early.post("/baseline", baseline_of([flooded], []).replace(`"x"`, many)).status() == 413

    Office { stan, .. } = open_office()
    into = [flooded, samples.definition("yue", "Cantonese", "chinese", [])]
    for change in [
      Change.split(Split { code: "zho", into }),
      merge("x", "ron", "both", "romanian"),
      assign("Manx", ["x"]),
    ] {
      expect stan.post("/proposals", proposal([change]).replace(`"x"`, many)).status() == 413
    }

    expect freeze(stan, 2, List.filled(500_001, "a")).status() == 413
    expect stan.get("/editions/2/proposals").int_at("proposals.size") == 0
    expect stan.get("/editions/2").status() == 404
  })
}

test "series and proposals are refused past their quotas" {
  set_time_limit(2m)
  with_server(() => {
    Office { admin, stan, .. } = open_office()
    for number in 0..100 {
      expect put_series(admin, "s{number}", "lena", ["zho"]).status() == 200
    }

    expect put_series(admin, "extra", "lena", ["zho"]).text_at("error") == "too_many"
    expect put_series(admin, "s0", "stan", ["zho"]).status() == 200

    for number in 0..500 {
      expect submit(stan, [rename("sme", "{number}")]).status() == 201
    }

    expect submit(stan, [split_chinese()]).text_at("error") == "too_many"
    expect freeze(stan, 2, []).status() == 201 and submit(stan, [split_chinese()]).status() == 201
  })
}
