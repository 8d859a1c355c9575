// Submitting, reading and withdrawing proposals.
import error
import format { Flat }
import json { Json }
import server/http { Body, Created, Later, Reply, Request, Response, SignedIn }
import server/verbs { Verbs }
import ./access
import ./as_of { AsOf }
import ./bodies
import ./changes { Change }
import ./codebook { Codebook }
import ./drafts { Draft }
import ./impact { Impact }
import ./names { VisibleName, VisibleRemark }
import ./queries { parameters_of }
import ./refusals
import ./results
import ./seats
import ./state { database, Proposal, State, Status }

const impact_route = "GET /proposals/:id/impact"

pub const query_parameters = parameters_of<AsOf>(impact_route)

pub fn add_routes(edit router: http.Router<Text>) {
  router.read("GET /editions/:number/proposals", list)
  router.write("POST /proposals/:id/withdraw", withdraw)
  router.with(bodies.large, group => {
    group.write("POST /proposals", submit)
    group.read("GET /proposals/:id", show)
    group.read(impact_route, show_impact)
  })
}

const max_proposals_per_edition = 500

type Changes = List<Change> where it.size <= 1_000, "can't have over 1,000 changes"
data NewProposal is Json { title: VisibleName, reason: VisibleRemark, changes: Changes }

fn submit(
  caller: SignedIn<Text>,
  request: Request,
  raw: Later<Body>,
  body: Later<NewProposal>,
) -> Response {
  new = bodies.read_from_statistician(caller, request, raw, body)
  saved = database.state()
  (edition, base) = (saved.next_edition(), refusals.latest_edition(saved).codebook)
  proposed: Frozen<List<Change>> = Frozen.of(new.changes)
  draft = request.compute(() => draft_of(base, proposed)) catch refusal {
    // This may repeat a proposal that was saved before a freeze. Only a write can tell, and it then
    // gives the first reply in place of this refusal.
    return database.write(request, caller, (_, _) => fail refusal)
  }

  database.write(request, caller, (state, tx) => {
    author = access.statistician(state, tx.user_id)
    if state.next_edition() != edition { fail refusals.already_frozen(edition) }

    if state.proposals.count_by(it => it.edition, edition) >= max_proposals_per_edition {
      fail error.conflict(
        "an edition may have {max_proposals_per_edition} proposals",
        code: "too_many",
      )
    }

    id = tx.new_id()
    proposal = Proposal {
      edition,
      title: new.title,
      reason: new.reason,
      author_id: tx.user_id,
      author: author.name,
      submitted_at: tx.now,
      changes: draft.changes,
      amendment: draft.amendment_for(refusals.latest_edition(state).codebook.value),
    }

    state.proposals.insert(id, proposal)
    Created(summary(state, id, proposal)).respond()
  })
}

fn draft_of(base: Frozen<Codebook>, proposed: Frozen<List<Change>>) -> Draft {
  draft = Draft(base, proposed) catch refusal { fail refusals.error_for(refusal) }
  if draft.amendment.is_empty() {
    fail error.new(422, "the proposal changes nothing", code: "no_change")
  }

  draft
}

fn withdraw(caller: SignedIn<Text>, request: Request, id: Str) -> Response {
  database.write(request, caller, (state, tx) => {
    _ = access.statistician(state, tx.user_id)
    access.require_author(tx.user_id, refusals.open_proposal(state, id))
    state.withdrawals.insert(id, tx.now)
    http.empty(204)
  })
}

data Summary is Json {
  id: Text,
  edition: Int,
  title: Text,
  author: Text,
  submitted_at: Moment,
  status: Status,
  pure_renaming: Bool,
}

data Summaries is Json { proposals: List<Summary> }

fn summary(state: State, id: Str, proposal: Proposal) -> Summary {
  Summary {
    id,
    edition: proposal.edition,
    title: proposal.title,
    author: proposal.author,
    submitted_at: proposal.submitted_at,
    status: state.status(id) else panic("the proposal is stored"),
    pure_renaming: proposal.amendment.is_pure_renaming(),
  }
}

fn list(caller: SignedIn<Text>, request: Request, number: Int) -> Summaries {
  database.read(request, state => {
    access.require_reader(state, caller.id, caller.role)
    refusals.require_frozen_or_next(state, number)
    Summaries {
      proposals: state.proposals_for(number).map(((id, proposal)) => summary(state, id, proposal)),
    }
  })
}

// These can change until the proposal is closed, and are only shown until then.
// `overlaps` are the open proposals that can't go into one edition with this one.
data Progress { needs: List<Text>, awaits: List<Text>, overlaps: List<Text> }

data ProposalView is Json {
  summary: Flat<Summary>,
  reason: Text,
  changes: Frozen<List<Change>>,
  progress: Progress?,
}

fn show(caller: SignedIn<Text>, request: Request, id: Str) -> ProposalView {
  database.read(request, state => {
    access.require_reader(state, caller.id, caller.role)
    proposal = error.found(state.proposals.get(id))
    ProposalView {
      summary: Flat { value: summary(state, id, proposal) },
      reason: proposal.reason,
      changes: proposal.changes,
      progress: if state.status(id) == :open { progress(state, id, proposal) } else { none },
    }
  })
}

fn progress(state: State, id: Text, proposal: Proposal) -> Progress {
  overlaps = state.proposals_for(proposal.edition).filter_map(((other_id, other)) => {
    is_rival = other_id != id and state.status(other_id) == :open
    if is_rival and proposal.amendment.overlaps(other.amendment.value) {
      copy other_id
    } else {
      none
    }
  })

  Progress {
    needs: seats.required(state, proposal.amendment.value).map(seat => seat.label()),
    awaits: seats.awaited(state, id, proposal).map(seat => seat.label()),
    overlaps,
  }
}

data ImpactView is Json { counts_from: Int, release: Int, impact: Flat<Impact> }

fn show_impact(caller: SignedIn<Text>, request: Request, id: Str, wanted: AsOf) -> ImpactView {
  database.read(request, state => {
    access.require_reader(state, caller.id, caller.role)
    proposal = error.found(state.proposals.get(id))
    base = results.of_edition(state, proposal.edition - 1, wanted.last_release(state))
    ImpactView {
      counts_from: base.counts_from,
      release: base.release,
      impact: Flat { value: impact.assess(base.codebook, proposal.amendment, base.tally.value) },
    }
  })
}
