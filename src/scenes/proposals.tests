// Submitting, reading and withdrawing a proposal.
import json
import server/scenarios
import ../samples { assign, rename, split_chinese }
import ./helpers { appoint, log_in, Office, open_office, propose, submit, with_server }

with scenarios

test "a proposal shows its changes, its impact and the open proposals that it overlaps" {
  with_server(() => {
    Office { stan, lena, .. } = open_office()
    split = propose(stan, [split_chinese()])
    hakka = propose(stan, [assign("Hakka", ["zho"])])
    _ = propose(stan, [rename("sme", "Northern Sámi")])

    expect lena.get("/editions/2/proposals").int_at("proposals.size") == 3
    shown = lena.get("/proposals/{split}")
    expect shown.text_at("status") == "open" and shown.text_at("changes.0.into.1.code") == "yue"
    expect shown.json_at("progress.overlaps") == json.encode([hakka])

    impact = lena.get("/proposals/{split}/impact")
    expect impact.json_at("moves.1")
      == `{"answer":"chinese","count":100,"from":"zho","to":null,"listed_under":["cmn","yue"]}`
    expect impact.json_at("lost_comparisons")
      == `{"discontinued":[],"without_history":["cmn","yue"]}`
  })
}

test "a proposal needs a statistician, a list to amend and a change that can be made" {
  with_server(() => {
    early = appoint(log_in("admin"), "early", `{"statistician":true}`)
    expect submit(early, [split_chinese()]).text_at("error") == "no_baseline"

    Office { stan, lena, .. } = open_office()
    expect submit(lena, [split_chinese()]).status() == 403
    expect submit(stan, [rename("xxx", "X")]).text_at("message") == "There is no category xxx."
    expect submit(stan, [rename("sme", "Lappish")]).text_at("error") == "no_change"
    expect stan.get("/editions/2/proposals").int_at("proposals.size") == 0
  })
}

test "its author can withdraw a proposal, which stays on record" {
  with_server(() => {
    Office { admin, stan, .. } = open_office()
    sue = appoint(admin, "sue", `{"statistician":true}`)
    (split, hakka) = (propose(stan, [split_chinese()]), propose(sue, [assign("Hakka", ["zho"])]))
    expect sue.post("/proposals/{split}/withdraw", "").status() == 403
    expect stan.post("/proposals/{split}/withdraw", "").status() == 204
    expect stan.post("/proposals/{split}/withdraw", "").text_at("error") == "not_open"
    expect sue.get("/proposals/{split}").text_at("status") == "withdrawn"
    expect sue.get("/proposals/{hakka}").int_at("progress.overlaps.size") == 0
  })
}
