// Which table an edition shows.
import ./codebook { Codebook }
import ./recoding { Tally }
import ./state { State }

// An edition's list, and the table that it shows.
pub data Results {
  codebook: Frozen<Codebook>,
  tally: Frozen<Tally>,
  counts_from: Int,  // the edition that the table belongs to
  release: Int,      // 0 if the table came with a freeze or the baseline
}

// The results of a frozen edition, as if only releases 1 to `as_of` had been loaded.
pub fn of_edition(state: State, number: Int, as_of: Int) -> Results {
  edition = state.editions.get(number) else panic("the edition is frozen")

  // A release doesn't reach past an edition that was frozen with a table, as `counts_from` was. Of
  // those that do reach this one, the nearest edition's come first, and its newest first of all.
  reaching = state.releases.all_by(it => it.edition).from(edition.counts_from).through(number)
  for row in reaching.reversed() {
    if row.key() > as_of { continue }
    release = row.value()
    return Results {
      codebook: edition.codebook,
      tally: release.tally,
      counts_from: release.edition,
      release: row.key(),
    }
  }

  Results {
    codebook: edition.codebook,
    tally: edition.tally,
    counts_from: edition.counts_from,
    release: 0,
  }
}
