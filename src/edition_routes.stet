// Loading the first edition, freezing later ones and reading them.
import error
import json { Json }
import server/http { Body, Created, Later, Reply, Request, Response, SignedIn }
import server/verbs { Verbs }
import ./access
import ./ambiguity { NameUse }
import ./as_of { AsOf }
import ./bodies
import ./drafts { Definitions, FirstList }
import ./freezing
import ./names { Answer, Code, Reference, VisibleName }
import ./queries { parameters_of }
import ./recoding { Rows }
import ./refusals
import ./results { Results }
import ./state { database, Edition }

const show_route = "GET /editions/:number"

pub const query_parameters = parameters_of<AsOf>(show_route)

pub fn add_routes(edit router: http.Router<Text>) {
  router.read("GET /editions", list)
  router.with(bodies.large, group => {
    group.write("POST /baseline", load_baseline)
    group.write("POST /editions/:number/freeze", freeze)
    group.read(show_route, show)
  })
}

data Baseline is Json { title: VisibleName, categories: Definitions, counts: Rows }

// The first edition is the list that's already in use, so nobody reviews it.
fn load_baseline(
  caller: SignedIn<Text>,
  request: Request,
  raw: Later<Body>,
  body: Later<Baseline>,
) -> Response {
  baseline = bodies.read_from_statistician(caller, request, raw, body)
  (first, tally) = request.compute(() => {
    listed = FirstList(baseline.categories) catch refusal { fail refusals.error_for(refusal) }
    (listed, Frozen.of(recoding.tally_of(baseline.counts)))
  })

  database.write(request, caller, (state, tx) => {
    person = access.statistician(state, tx.user_id)
    if state.next_edition() != 1 { fail refusals.already_frozen(1) }

    edition = Edition {
      title: baseline.title,
      frozen_by: person.name,
      frozen_at: tx.now,
      codebook: first.codebook(),
      adopted: [],
      tally,
      counts_from: 1,
    }

    state.editions.insert(1, edition)
    Created(summary(1, edition, results.of_edition(state, 1, state.newest_release()))).respond()
  })
}

// Without `counts`, it recodes whichever table the previous edition shows.
data Freeze is Json { title: VisibleName, adopt: List<Reference>, counts: Rows? }

fn freeze(
  caller: SignedIn<Text>,
  request: Request,
  number: Int,
  raw: Later<Body>,
  body: Later<Freeze>,
) -> Response {
  wanted = bodies.read_from_statistician(caller, request, raw, body)
  new_tally = request.compute(() => wanted.counts.map(rows => Frozen.of(recoding.tally_of(rows))))
  database.write(request, caller, (state, tx) => {
    person = access.statistician(state, tx.user_id)
    previous = refusals.latest_edition(state)
    refusals.require_frozen_or_next(state, number)
    if number < state.next_edition() { fail refusals.already_frozen(number) }

    adopted = Set.of(wanted.adopt).keys()
    edition = Edition {
      title: wanted.title,
      frozen_by: person.name,
      frozen_at: tx.now,
      codebook: Frozen.of(freezing.next_codebook(state, adopted)),
      adopted,
      tally: new_tally else previous.tally,
      counts_from: if new_tally is none { previous.counts_from } else { number },
    }

    state.editions.insert(number, edition)
    freezing.carry_series_forward(edit state, edition.codebook.value)
    shown = results.of_edition(state, number, state.newest_release())
    Created(summary(number, edition, shown)).respond()
  })
}

data Summary is Json {
  number: Int,
  title: Text,
  frozen_by: Text,
  frozen_at: Moment,
  adopted: List<Text>,
  counts_from: Int,
  release: Int,
}

data Summaries is Json { editions: List<Summary> }

fn summary(number: Int, edition: Edition, shown: Results) -> Summary {
  Summary {
    number,
    title: edition.title,
    frozen_by: edition.frozen_by,
    frozen_at: edition.frozen_at,
    adopted: edition.adopted,
    counts_from: shown.counts_from,
    release: shown.release,
  }
}

fn list(caller: SignedIn<Text>, request: Request) -> Summaries {
  database.read(request, state => {
    access.require_reader(state, caller.id, caller.role)
    Summaries {
      editions: state.editions.all().to_list().map(((number, edition)) => {
        summary(number, edition, results.of_edition(state, number, state.newest_release()))
      }),
    }
  })
}

data CategoryView {
  code: Code,
  name: Text,
  community: Code,
  origins: List<Code>,
  answers: List<Answer>,
  count: Int,
}

data UnresolvedAnswer { answer: Answer, count: Int, listed_under: List<Code> }
data UnresolvedGroup { count: Int, answers: List<UnresolvedAnswer> }

data EditionView is Json {
  edition: Summary,
  total: Int,
  categories: List<CategoryView>,
  unresolved: UnresolvedGroup,
  ambiguous_names: List<NameUse>,
}

fn show(caller: SignedIn<Text>, request: Request, number: Int, wanted: AsOf) -> EditionView {
  database.read(request, state => {
    access.require_reader(state, caller.id, caller.role)
    edition = error.found(state.editions.get(number))
    view(number, edition, results.of_edition(state, number, wanted.last_release(state)))
  })
}

fn view(number: Int, edition: Edition, shown: Results) -> EditionView {
  codebook = shown.codebook.value
  recoded = recoding.recode(codebook, shown.tally.value)
  answers = codebook.answers_by_category()
  categories = codebook.categories.keys().sorted().map(code => {
    category = codebook.categories[code]
    CategoryView {
      code,
      name: category.name,
      community: category.community,
      origins: category.origins,
      answers: answers[code],
      count: recoded.counts[code],
    }
  })

  unresolved = recoded.unresolved.keys().sorted().map(answer => {
    UnresolvedAnswer {
      answer,
      count: recoded.unresolved[answer],
      listed_under: codebook.listing(answer),
    }
  })

  EditionView {
    edition: summary(number, edition, shown),
    total: shown.tally.values().sum(),
    categories,
    unresolved: UnresolvedGroup { count: recoded.unresolved.values().sum(), answers: unresolved },
    ambiguous_names: ambiguity.ambiguous_names(codebook),
  }
}
