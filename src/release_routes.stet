// Releasing a table of counts for a frozen edition, and the record of releases.
import error
import format { Flat }
import json { Json }
import server/http { Body, Created, Later, Reply, Request, Response, SignedIn }
import server/verbs { Verbs }
import ./access
import ./bodies
import ./names { VisibleName }
import ./recoding { Rows }
import ./results
import ./revisions { Report }
import ./state { database, Release }

pub fn add_routes(edit router: http.Router<Text>) {
  router.read("GET /releases", list)
  router.with(bodies.large, group => {
    group.write("POST /editions/:number/releases", load)
    group.read("GET /releases/:release", show)
  })
}

const max_releases_per_edition = 20

data NewRelease is Json { title: VisibleName, counts: Rows }

fn load(
  caller: SignedIn<Text>,
  request: Request,
  number: Int,
  raw: Later<Body>,
  body: Later<NewRelease>,
) -> Response {
  new = bodies.read_from_statistician(caller, request, raw, body)
  tally = request.compute(() => Frozen.of(recoding.tally_of(new.counts)))
  database.write(request, caller, (state, tx) => {
    person = access.statistician(state, tx.user_id)
    if not state.editions.has(number) { fail error.not_found() }

    if state.releases.count_by(it => it.edition, number) >= max_releases_per_edition {
      fail error.conflict(
        "an edition may have {max_releases_per_edition} releases",
        code: "too_many",
      )
    }

    next = state.newest_release() + 1
    release = Release {
      edition: number,
      title: new.title,
      loaded_by: person.name,
      loaded_at: tx.now,
      tally,
    }

    state.releases.insert(next, release)
    Created(summary(next, release)).respond()
  })
}

data Summary is Json {
  release: Int,
  edition: Int,
  title: Text,
  loaded_by: Text,
  loaded_at: Moment,
  total: Int,
}

data Summaries is Json { releases: List<Summary> }

fn summary(number: Int, release: Release) -> Summary {
  Summary {
    release: number,
    edition: release.edition,
    title: release.title,
    loaded_by: release.loaded_by,
    loaded_at: release.loaded_at,
    total: release.tally.values().sum(),
  }
}

fn list(caller: SignedIn<Text>, request: Request) -> Summaries {
  database.read(request, state => {
    access.require_reader(state, caller.id, caller.role)
    Summaries {
      releases: state.releases.all().to_list().map(((number, release)) => summary(number, release)),
    }
  })
}

data ReleaseView is Json { summary: Flat<Summary>, report: Flat<Report> }

fn show(caller: SignedIn<Text>, request: Request, release: Int) -> ReleaseView {
  database.read(request, state => {
    access.require_reader(state, caller.id, caller.role)
    loaded = error.found(state.releases.get(release))
    before = results.of_edition(state, loaded.edition, as_of: release - 1)
    report = revisions.report(before.codebook.value, before.tally.value, loaded.tally.value)
    ReleaseView {
      summary: Flat { value: summary(release, loaded) },
      report: Flat { value: report },
    }
  })
}
