// These tests break each rule in `State.rules` on purpose. The routes never do, so nothing else
// would notice if a rule were weakened or removed.
import ./samples { sample_codebook, sample_tally, split_chinese }

// Returns whether the rules let this person make this edit.
fn is_allowed(before: State, user_id: Str, make_edit: fn(edit State)) -> Bool {
  role = if user_id == "admin" { admin_role } else { 0 }
  var after = copy before, tx = saved_state.fake_tx(user_id, Moment.epoch(), role)
  make_edit(edit after)
  saved_state.run_rules(before, after, edit tx)
  tx.broken_rule is none
}

fn linguist() -> Person {
  Person { name: "lena", is_statistician: false, is_linguist: true, advises: Frozen.of(Set()) }
}

test "only the admin appoints the panel" {
  expect is_allowed(State {}, "admin", state => state.panel.put("lena", linguist()))
  expect not is_allowed(State {}, "lena", state => state.panel.put("lena", linguist()))
}

fn edition(title: Name) -> Edition {
  Edition {
    title,
    frozen_by: "stan",
    frozen_at: Moment.epoch(),
    codebook: Frozen.of(changes.carried_forward(sample_codebook())),
    adopted: [],
    tally: Frozen.of(sample_tally()),
    counts_from: 1,
  }
}

// Stan is a statistician and Lena a linguist, and the first edition is frozen.
fn office() -> State {
  var state = State {}
  state.panel.put("lena", linguist())
  state.panel.put("stan", Person {
    name: "stan",
    is_statistician: true,
    is_linguist: false,
    advises: Frozen.of(Set()),
  })

  state.editions.put(1, edition("2011"))
  state
}

test "a frozen edition never changes" {
  expect not is_allowed(office(), "stan", state => state.editions.put(1, edition("2012")))
  expect not is_allowed(office(), "stan", state => state.editions.remove(1))
}

test "a statistician freezes each edition, in order" {
  expect is_allowed(office(), "stan", state => state.editions.put(2, edition("2021")))
  expect not is_allowed(office(), "stan", state => state.editions.put(3, edition("2021")))
  expect not is_allowed(office(), "lena", state => state.editions.put(2, edition("2021")))
}

test "the first edition has a category" {
  unloaded = State { panel: office().panel }
  empty = Edition { ..edition("2011"), codebook: Frozen.of(Codebook {}) }
  expect is_allowed(unloaded, "stan", state => state.editions.put(1, edition("2011")))
  expect not is_allowed(unloaded, "stan", state => state.editions.put(1, empty))

  // Older data may have an empty one, which stops no write.
  var older = copy unloaded
  older.editions.put(1, empty)
  expect is_allowed(older, "stan", state => state.editions.put(2, empty))
}

fn release(loader: Str, number: Int) -> Release {
  Release {
    edition: number,
    title: "Final",
    loaded_by: loader,
    loaded_at: Moment.epoch(),
    tally: Frozen.of(sample_tally()),
  }
}

// Stan has released a table for the first edition.
fn released() -> State {
  var state = office()
  state.releases.put(1, release("stan", 1))
  state
}

test "a release is never changed or removed" {
  emptied = Release { ..release("stan", 1), tally: Frozen.of(Tally()) }
  expect not is_allowed(released(), "stan", state => state.releases.put(1, emptied))
  expect not is_allowed(released(), "admin", state => state.releases.remove(1))
}

test "a statistician loads each release in their own name, in order, for a frozen edition" {
  expect is_allowed(released(), "stan", state => state.releases.put(2, release("stan", 1)))
  expect not is_allowed(released(), "lena", state => state.releases.put(2, release("lena", 1)))
  expect not is_allowed(released(), "stan", state => state.releases.put(2, release("lena", 1)))
  expect not is_allowed(released(), "stan", state => state.releases.put(3, release("stan", 1)))
  expect not is_allowed(released(), "stan", state => state.releases.put(2, release("stan", 2)))
}

fn proposal(author: Str, number: Int) -> Proposal {
  made: List<Change> = [split_chinese()]
  amendment = amendments.between(sample_codebook(), changes.amend(sample_codebook(), made))
  Proposal {
    edition: number,
    title: "Split Chinese",
    reason: "Speakers asked for it.",
    author_id: author,
    author,
    submitted_at: Moment.epoch(),
    changes: Frozen.of(made),
    amendment: Frozen.of(amendment),
  }
}

// Stan has proposed a split.
fn proposed() -> State {
  var state = office()
  state.proposals.put("split", proposal("stan", 2))
  state
}

test "a proposal never changes" {
  edited = Proposal { ..proposal("stan", 2), title: "Something else" }
  expect not is_allowed(proposed(), "stan", state => state.proposals.put("split", edited))
  expect not is_allowed(proposed(), "stan", state => state.proposals.remove("split"))
}

test "a statistician submits a proposal in their own name, for the next edition" {
  expect is_allowed(office(), "stan", state => state.proposals.put("new", proposal("stan", 2)))
  expect not is_allowed(office(), "stan", state => state.proposals.put("new", proposal("stan", 1)))
  expect not is_allowed(office(), "stan", state => state.proposals.put("new", proposal("lena", 2)))
  expect not is_allowed(office(), "lena", state => state.proposals.put("new", proposal("lena", 2)))
}

test "only its author withdraws a proposal, while it's open" {
  expect is_allowed(proposed(), "stan", state => state.withdrawals.put("split", Moment.epoch()))
  expect not is_allowed(proposed(), "lena", state => state.withdrawals.put("split", Moment.epoch()))

  var withdrawn = proposed()
  withdrawn.withdrawals.put("split", Moment.epoch())
  expect not is_allowed(withdrawn, "stan", state => state.withdrawals.remove("split"))
}

fn series(owner: Str, categories: [Code]) -> Series {
  Series { name: "A series", owner_id: owner, owner, categories: Frozen.of(Set.of(categories)) }
}

test "only the admin says which series there are, and who owns them" {
  expect is_allowed(office(), "admin", state => state.series.put("asia", series("lena", ["zho"])))
  expect not is_allowed(office(), "stan", state => state.series.put("asia", series("stan", [
    "zho",
  ])))
}

fn review(reviewer: Str, seat: Seat, verdict: Verdict) -> Review {
  Review {
    edition: 2,
    reviewer_id: reviewer,
    reviewer,
    seats: [seat],
    verdict,
    comment: "Here is why.",
    given_at: Moment.epoch(),
  }
}

test "a review is never edited or removed" {
  var before = proposed()
  before.reviews.put(("split", "1"), review("lena", :linguist, :dissent))
  approval = review("lena", :linguist, :approve)
  expect is_allowed(before, "lena", state => state.reviews.put(("split", "2"), approval))
  expect not is_allowed(before, "lena", state => state.reviews.put(("split", "1"), approval))
  expect not is_allowed(before, "admin", state => state.reviews.remove(("split", "1")))
}

test "people review an open proposal in their own name, and in seats that they hold" {
  key: (Text, Text) = ("split", "1")
  approval = review("lena", :linguist, :approve)
  expect not is_allowed(proposed(), "stan", state => state.reviews.put(key, approval))
  as_adviser = review("lena", :adviser("chinese"), :approve)
  expect not is_allowed(proposed(), "lena", state => state.reviews.put(key, as_adviser))
  misfiled = Review { ..review("lena", :linguist, :dissent), edition: 1 }
  expect not is_allowed(proposed(), "lena", state => state.reviews.put(key, misfiled))

  var withdrawn = proposed()
  withdrawn.withdrawals.put("split", Moment.epoch())
  expect not is_allowed(withdrawn, "lena", state => state.reviews.put(key, approval))
}

test "a review records the newest release" {
  var before = released()
  before.proposals.put("split", proposal("stan", 2))
  as_of = each(0, 1, 2)
  approval = Review { ..review("lena", :linguist, :approve), as_of }
  expect is_allowed(before, "lena", state => state.reviews.put(("split", "1"), approval))
    == (as_of == 1)
}

test "a release changes nothing else that's stored" {
  var before = proposed()
  before.panel.put("admin", Person { ..linguist(), name: "admin", is_statistician: true })
  before.proposals.put("own", proposal("admin", 2))
  (other_edit, with_release) = (each(0..7), each(false, true))
  expect with_release != is_allowed(before, "admin", state => {
    if with_release { state.releases.put(1, release("admin", 1)) }
    match other_edit {
      0 => state.panel.remove("lena")
      1 => state.editions.put(2, edition("2021"))
      2 => state.proposals.put("new", proposal("admin", 2))
      3 => state.withdrawals.put("own", Moment.epoch())
      4 => state.series.put("asia", series("lena", ["zho"]))
      5 => state.admin_password_hash = "another"
      else => state.reviews.put(("split", "1"), review("admin", :linguist, :approve))
    }
  })
}

test "an edition differs from the last one only by fully reviewed proposals" {
  split = Frozen.of(changes.amend(sample_codebook(), [split_chinese()]))
  unannounced = Edition { ..edition("2021"), codebook: split }
  announced = Edition { ..unannounced, adopted: ["split"] }

  var before = proposed()
  communities: List<Code> = ["chinese", "mandarin", "cantonese"]
  before.panel.put("lena", Person { ..linguist(), advises: Frozen.of(Set.of(communities)) })
  for seat in communities.map(community => Seat.adviser(community)) + [Seat.linguist] {
    expect not is_allowed(before, "stan", state => state.editions.put(2, announced))
    before.reviews.put(("split", seat.label()), review("lena", seat, :approve))
  }

  expect is_allowed(before, "stan", state => state.editions.put(2, announced))
  expect not is_allowed(before, "stan", state => state.editions.put(2, unannounced))
}

test "a freeze can't change who owns a series" {
  var before = office()
  before.series.put("asia", series("lena", ["zho"]))
  expect not is_allowed(before, "stan", state => {
    state.editions.put(2, edition("2021"))
    state.series.put("asia", series("stan", ["zho"]))
  })
}

// Whether Stan may freeze the split, and leave Lena's series with these categories.
fn may_leave_series(categories: List<Code>?, name: Name = "A series") -> Bool {
  var before = proposed()
  communities: List<Code> = ["chinese", "mandarin", "cantonese"]
  before.panel.put("lena", Person { ..linguist(), advises: Frozen.of(Set.of(communities)) })
  before.series.put("asia", Series { ..series("lena", ["zho", "ton"]), name })
  held = communities.map(community => Seat.adviser(community)) + [Seat.linguist, Seat.owner("asia")]
  before.reviews.put(("split", "1"), Review { ..review("lena", :linguist, :approve), seats: held })

  split = Frozen.of(changes.amend(sample_codebook(), [split_chinese()]))
  is_allowed(before, "stan", state => {
    state.editions.put(2, Edition { ..edition("2021"), codebook: split, adopted: ["split"] })
    if categories is some(codes) {
      state.series.put("asia", Series { ..series("lena", codes), name })
    } else {
      state.series.remove("asia")
    }
  })
}

test "a freeze moves each series on to the categories that came from its own" {
  expect may_leave_series(["cmn", "yue", "ton"])
  expect not may_leave_series(["zho", "ton"])
  expect not may_leave_series(["cmn", "ton"])
  expect not may_leave_series(["cmn", "yue"])
  expect not may_leave_series(["cmn", "yue", "ton", "ron"])
  expect not may_leave_series(["cmn", "yue", "ton", "zho"])
  expect not may_leave_series([])
  expect not may_leave_series(none)
}

test "a freeze leaves a series alone if its categories are kept, and nobody else may edit one" {
  var before = office()
  before.series.put("asia", series("lena", ["zho"]))
  expect is_allowed(before, "stan", state => state.editions.put(2, edition("2021")))
  expect not is_allowed(before, "stan", state => state.series.put("asia", series("lena", ["ron"])))
  for edited in [series("lena", ["ron"]), Series { ..series("lena", ["zho"]), name: "Another" }] {
    expect not is_allowed(before, "stan", state => {
      state.editions.put(2, edition("2021"))
      state.series.put("asia", edited)
    })
  }
}

test "no new title, reason, comment or series' name is blank" {
  var before = proposed()
  before.panel.put("admin", Person { ..linguist(), name: "admin", is_statistician: true })
  (field, has_word) = (each(0..6), each(false, true))
  text: Name = if has_word { "No\u{200b}" } else { "\u{200b} \u{2060}" }
  dissent = Review { ..review("admin", :linguist, :dissent), comment: text }
  expect has_word == is_allowed(before, "admin", state => match field {
    0 => state.editions.put(2, edition(text))
    1 => state.releases.put(1, Release { ..release("admin", 1), title: text })
    2 => state.proposals.put("new", Proposal { ..proposal("admin", 2), title: text })
    3 => state.proposals.put("new", Proposal { ..proposal("admin", 2), reason: text })
    4 => state.series.put("asia", Series { ..series("lena", ["zho"]), name: text })
    else => state.reviews.put(("split", "1"), dissent)
  })
}

test "an older series whose name is blank doesn't stop a freeze" {
  expect may_leave_series(["cmn", "yue", "ton"], name: "\u{200b}")
}
