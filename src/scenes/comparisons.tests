// Comparisons across editions, and a category's history.
import server/scenarios
import ../samples { assign, merge, rename, split_chinese }
import ./helpers {
  appoint_adviser, approved, column, freeze, Office, open_office, open_welsh_office, release,
  table_of, with_server,
}

with scenarios

test "after a split and a new census, only the whole group is compared with the old one" {
  with_server(() => {
    office = open_office()
    (stan, ada) = (office.stan, appoint_adviser(office.admin))
    made = [split_chinese(), merge("ron", "mol", "both", "romanian")]
    expect freeze(stan, 2, [approved(office, ada, made)]).status() == 201
    rows = table_of([("Mandarin", 700), ("Chinese", 50), ("Romanian", 5)])
    expect freeze(stan, 3, [], counts: rows).status() == 201

    compared = ada.get("/comparison?from=1&to=3")
    expect compared.json_at("editions.1")
      == `{"edition":2,"counts_from":1,"release":0,"in_no_group":11,"total":1050}`
    expect compared.json_at("editions.2")
      == `{"edition":3,"counts_from":3,"release":0,"in_no_group":0,"total":755}`
    expect compared.int_at("groups.size") == 5
    expect compared.json_at("groups.4.counts.0")
      == `{"edition":1,"categories":["zho"],"unresolved":0,"count":900}`
    expect compared.json_at("groups.4.counts.2")
      == `{"edition":3,"categories":["cmn","yue"],"unresolved":50,"count":750}`
    expect ada.get("/comparison?from=2&to=3").int_at("groups.size") == 6

    mandarin = ada.get("/editions/3/categories/cmn/history")
    expect mandarin.json_at("history.0")
      == `{"edition":1,"counts_from":1,"release":0,"categories":[],"unresolved":null,"count":null}`
    expect mandarin.int_at("history.1.count") == 500 and mandarin.int_at("history.2.count") == 700
    expect ada.get("/editions/3/categories/both/history").json_at("history.0")
      == `{"edition":1,"counts_from":1,"release":0,"categories":["mol","ron"],"unresolved":0,"count":90}`
    expect ada.get("/editions/1/categories/cmn/history").status() == 404
  })
}

test "an answer that moves away and back ties two categories together, and ends their histories" {
  with_server(() => {
    office = open_welsh_office()
    (stan, lena) = (office.stan, office.lena)
    away = approved(office, lena, [rename("eng", "Saesneg"), assign("Cornish", ["cym"])])
    expect freeze(stan, 2, [away]).status() == 201
    expect freeze(stan, 3, [approved(office, lena, [assign("Cornish", ["oth"])])]).status() == 201

    compared = lena.get("/comparison?from=1&to=3")
    expect compared.int_at("groups.size") == 2
    expect column(compared, "groups.0.counts", "categories") == List.filled(3, `["cym","oth"]`)
    expect column(compared, "groups.0.counts", "count") == ["513", "513", "513"]
    expect column(compared, "groups.1.counts", "categories") == List.filled(3, `["eng"]`)
    expect column(compared, "groups.1.counts", "count") == ["9000", "9000", "9000"]
    expect column(lena.get("/editions/3/categories/cym/history"), "history", "count")
      == ["null", "null", "500"]
    expect column(lena.get("/editions/3/categories/eng/history"), "history", "count")
      == ["9000", "9000", "9000"]
  })
}

test "a comparison spans up to 20 frozen editions, in order" {
  with_server(() => {
    Office { stan, .. } = open_office()
    for number in 2..=21 { expect freeze(stan, number, []).status() == 201 }

    expect stan.get("/comparison?from=2&to=21").int_at("editions.size") == 20
    for span in ["from=1&to=21", "from=2&to=1", "from=1"] {
      expect stan.get("/comparison?{span}").status() == 400
    }

    for span in ["from=0&to=1", "from=21&to=22"] {
      expect stan.get("/comparison?{span}").status() == 404
    }
  })
}

test "a history, a comparison and a closed proposal's report use the released table" {
  with_server(() => {
    office = open_office()
    (stan, ada) = (office.stan, appoint_adviser(office.admin))
    id = approved(office, ada, [assign("Hakka", ["zho"])])
    expect freeze(stan, 2, [id]).status() == 201
    expect release(stan, 1, table_of([("Chinese", 50), ("Hakka", 4)])).status() == 201
    expect release(stan, 2, table_of([("Chinese", 70), ("Hakka", 9)])).status() == 201

    expect ada.get("/editions/2/categories/zho/history").json_at("history.0")
      == `{"edition":1,"counts_from":1,"release":1,"categories":["zho"],"unresolved":4,"count":54}`
    expect ada.get("/comparison?from=1&to=2").json_at("editions.1")
      == `{"edition":2,"counts_from":2,"release":2,"in_no_group":0,"total":79}`
    impact = ada.get("/proposals/{id}/impact")
    expect (impact.int_at("counts_from"), impact.int_at("release")) == (1, 1)
    expect impact.int_at("moves.0.count") == 4 and impact.int_at("before.total") == 54
  })
}
