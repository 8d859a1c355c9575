// Which table an edition shows.
import ./codebook { Codebook }
import ./recoding { Tally }
import ./state { State }
import ./validity

// An edition's list, and the table that it shows.
pub data Results {
  codebook: Frozen<Codebook>,
  tally: Frozen<Tally>,
  counts_from: Int,  // the edition that the table belongs to
  release: Int,      // 0 if the table came with a freeze or the baseline
}

// Whether the edition has a table of its own, from its freeze or from one of releases 1 to `as_of`.
spec fn has_table(state: State, number: Int, as_of: Int) -> Bool {
  state.editions.row(number)?.counts_from == number or any release: Int {
    release <= as_of and state.releases.row(release)?.edition == number
  }
}

pub spec fn Results.are_shown(self, state: State, number: Int, as_of: Int) -> Bool {
  state.editions.row(number) is some(edition)
    and identical(@codebook, edition.codebook)
    // The table belongs to the nearest edition that has one, going back from this one.
    and @counts_from <= number
    and (every later in @counts_from + 1..=number { not has_table(state, later, as_of) })
    // It's that edition's newest release, or with none, the table that came with its freeze.
    and (every newer: Int {
      if @release < newer <= as_of { state.releases.row(newer)?.edition != @counts_from }
    })
    and if @release == 0 {
      state.editions.row(@counts_from) is some(owner)
        and owner.counts_from == @counts_from
        and identical(@tally, owner.tally)
    } else {
      @release <= as_of
        and state.releases.row(@release) is some(release)
        and release.edition == @counts_from
        and identical(@tally, release.tally)
    }
}

// The results of a frozen edition, as if only releases 1 to `as_of` had been loaded.
pub fn of_edition(state: State, number: Int, as_of: Int) -> Results {
  claim if validity.has_valid_tables(state) { result.are_shown(state, number, as_of) }

  edition = state.editions.get(number) else panic("the edition is frozen")

  // A release doesn't reach past an edition that was frozen with a table, as `counts_from` was. Of
  // those that do reach this one, it shows the nearest edition's newest.
  reaching =
    state.releases.all_by(it => it.edition).from(edition.counts_from).through(number).to_list()
  prove every item in reaching {
    state.releases.row(item.0) is some(row) and identical(row, item.1)
  }

  prove every item in reaching { edition.counts_from <= item.1.edition <= number }
  prove every key: Int {
    if state.releases.row(key) is some(row) and edition.counts_from <= row.edition <= number {
      any item in reaching { item.0 == key }
    }
  }

  loaded = reaching.filter(((key, _)) => key <= as_of)
  if loaded.max_by(((key, release)) => (release.edition, key)) is some((newest, release)) {
    prove every item in loaded {
      item.1.edition < release.edition or (item.1.edition == release.edition and item.0 <= newest)
    }

    return Results {
      codebook: edition.codebook,
      tally: release.tally,
      counts_from: release.edition,
      release: newest,
    }
  }

  Results {
    codebook: edition.codebook,
    tally: edition.tally,
    counts_from: edition.counts_from,
    release: 0,
  }
}

// The same for each of a run of frozen editions, from the oldest.
pub fn of_editions(state: State, first: Int, last: Int, as_of: Int) -> List<Results> {
  List.filled_by(last - first + 1, at => of_edition(state, first + at, as_of))
}

// Only one answer fits, so a read gives the same results for as long as they're `are_shown`.
pub proof fn results_are_unique(
  state: State,
  number: Int,
  as_of: Int,
  one: Results,
  other: Results,
) {
  require validity.has_valid_tables(state)
  require one.are_shown(state, number, as_of), other.are_shown(state, number, as_of)
  claim identical(one, other)
}
