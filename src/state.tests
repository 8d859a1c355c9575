// These tests break each rule in `State.rules` on purpose. The routes never do, so nothing else
// would notice if a rule were weakened or removed.
import ./samples { sample_codebook, sample_tally }

// Returns whether the rules let this person make this edit.
fn is_allowed(before: State, user_id: Str, make_edit: fn(edit State)) -> Bool {
  role = if user_id == "admin" { admin_role } else { 0 }
  var after = copy before, tx = saved_state.fake_tx(user_id, Moment.epoch(), role)
  make_edit(edit after)
  saved_state.run_rules(before, after, edit tx)
  tx.broken_rule is none
}

const linguist = Person { name: "lena", is_statistician: false, is_linguist: true, advises: [] }

test "only the admin appoints the panel" {
  expect is_allowed(State {}, "admin", state => state.panel.put("lena", linguist))
  expect not is_allowed(State {}, "lena", state => state.panel.put("lena", linguist))
}

fn edition(title: Name) -> Edition {
  Edition {
    title,
    frozen_by: "stan",
    frozen_at: Moment.epoch(),
    codebook: Frozen.of(sample_codebook()),
    tally: Frozen.of(sample_tally()),
  }
}

// Stan is a statistician and Lena a linguist, and the first edition is frozen.
fn office() -> State {
  var state = State {}
  state.panel.put("lena", linguist)
  state.panel.put("stan", Person {
    name: "stan",
    is_statistician: true,
    is_linguist: false,
    advises: [],
  })

  state.editions.put(1, edition("2011"))
  state
}

test "a frozen edition never changes" {
  expect not is_allowed(office(), "stan", state => state.editions.put(1, edition("2012")))
  expect not is_allowed(office(), "stan", state => state.editions.remove(1))
}

test "a statistician freezes each edition, in order" {
  expect is_allowed(office(), "stan", state => state.editions.put(2, edition("2021")))
  expect not is_allowed(office(), "stan", state => state.editions.put(3, edition("2021")))
  expect not is_allowed(office(), "lena", state => state.editions.put(2, edition("2021")))
}
