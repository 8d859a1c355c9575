// Writes that are sent again with the same idempotency key.
import server/scenarios { Reply, TestClient }
import ../samples { assign, rename, split_chinese }
import ./helpers {
  appoint, appoint_adviser, approved, baseline, freeze, log_in, new_edition, new_release, Office,
  open_office, open_welsh_office, proposal, propose, release, sign_up, submit, table_of,
  with_server,
}

with scenarios

data Sent { client: TestClient, method: Text, path: Text, body: Text, reply: Reply }
data Writes { sent: List<Sent> = [] }

// Makes a write under a new idempotency key, and then repeats every write so far.
fn Writes.add(
  edit self,
  writer: TestClient,
  method: Str,
  path: Str,
  body: Str = "",
) -> ignorable Reply {
  client = writer.with_header("idempotency-key", "write-{@sent.size}")
  reply = client.call(method, path, body)
  expect reply.status() < 300
  @sent.push(Sent { client, method, path, body, reply })
  for earlier in @sent {
    again = earlier.client.call(earlier.method, earlier.path, earlier.body)
    expect (again.status(), again.body) == (earlier.reply.status(), earlier.reply.body)
  }

  reply
}

// This has each write to the census's tables, and ends with a state in which none of the
// statistician's or the reviewer's could be made afresh, except a release under another number.
test "a write that's repeated gets its first reply, whatever has been written since" {
  with_server(() => {
    (admin, stan, ada) = (log_in("admin"), sign_up("stan"), sign_up("ada"))
    var writes = Writes {}
    writes.add(admin, "PUT", "/panel/stan", `{"statistician":true}`)
    roles = `{"linguist":true,"advises":["chinese","mandarin","cantonese","sami"]}`
    writes.add(admin, "PUT", "/panel/ada", roles)
    writes.add(stan, "POST", "/baseline", baseline())
    writes.add(admin, "PUT", "/series/asia", `{"name":"Asia","owner":"ada","categories":["zho"]}`)

    hakka = writes.add(stan, "POST", "/proposals", proposal([assign("Hakka", ["zho"])]))
    writes.add(stan, "POST", "/proposals/{hakka.text_at("id")}/withdraw")
    for at, change in [rename("sme", "Northern Sámi"), split_chinese()] {
      id = writes.add(stan, "POST", "/proposals", proposal([change])).text_at("id")
      writes.add(ada, "POST", "/proposals/{id}/reviews", `{"verdict":"approve"}`)
      writes.add(stan, "POST", "/editions/{at + 2}/freeze", new_edition([id]))
      writes.add(stan, "POST", "/editions/{at + 2}/releases", new_release(samples.rows()))
    }

    _ = appoint(admin, "lena", `{}`)
    writes.add(admin, "DELETE", "/panel/lena")
    writes.add(admin, "DELETE", "/series/asia")
    expect stan.get("/editions/2/proposals").int_at("proposals.size") == 2
      and stan.get("/series").int_at("series.size") == 0
  })
}

test "a proposal that's sent again after its edition froze gets its first reply" {
  with_server(() => {
    office = open_office()
    (stan, ada) = (office.stan, appoint_adviser(office.admin))
    retrying = stan.with_header("idempotency-key", "hakka")
    id = propose(retrying, [assign("Hakka", ["zho"])])
    expect freeze(stan, 2, [approved(office, ada, [split_chinese()])]).status() == 201

    again = submit(retrying, [assign("Hakka", ["zho"])])
    expect again.status() == 201 and again.text_at("id") == id
    new = submit(stan.with_header("idempotency-key", "another"), [assign("Hakka", ["zho"])])
    expect new.text_at("message") == "There is no category zho."
  })
}

test "a repeat is refused once its author has lost the role or been dismissed, and isn't done again" {
  with_server(() => {
    Office { admin, stan, .. } = open_welsh_office()
    (retrying, rows) = (stan.with_header("idempotency-key", "release"), table_of([("Welsh", 510)]))
    expect release(retrying, 1, rows).int_at("release") == 1

    expect admin.put("/panel/stan", `{}`).status() == 200
    demoted = release(retrying, 1, rows)
    expect demoted.status() == 403 and demoted.text_at("error") == "not_statistician"

    expect admin.delete("/panel/stan").status() == 204
    expect admin.put("/panel/stan", `{"statistician":true}`).status() == 200
    reappointed = release(retrying, 1, rows)
    expect reappointed.status() == 409 and reappointed.text_at("error") == "already_done"
    expect stan.get("/releases").int_at("releases.size") == 1
  })
}
