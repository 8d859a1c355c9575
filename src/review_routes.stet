// Reviewing a proposal, and the record of reviews and dissent.
import error
import json { Json }
import server/http { Created, Reply, Request, Response, SignedIn }
import server/store
import server/verbs { Verbs }
import ./access
import ./names { VisibleRemark }
import ./queries { parameters_of }
import ./refusals
import ./state { database, Review, Verdict }

const reviews_route = "GET /proposals/:id/reviews"
const dissent_route = "GET /editions/:number/dissent"

pub const query_parameters =
  parameters_of<Wanted>(reviews_route) + parameters_of<Wanted>(dissent_route)

pub fn add_routes(edit router: http.Router<Text>) {
  router.write("POST /proposals/:id/reviews", add)
  router.read(reviews_route, list)
  router.read(dissent_route, list_dissent)
}

// This is for each reviewer, so that nobody can use up another's chance to dissent.
const max_reviews_of_one_proposal = 20

data NewReview is Json { verdict: Verdict, comment: VisibleRemark? }

// One review speaks for every seat that its author holds on the proposal.
fn add(caller: SignedIn<Text>, request: Request, id: Str, new: NewReview) -> Response {
  database.write(request, caller, (state, tx) => {
    reviewer = access.panelist(state, tx.user_id)
    proposal = refusals.open_proposal(state, id)
    held = access.seats_held(state, tx.user_id, proposal)
    if new.verdict is :dissent and new.comment is none {
      fail error.with_field(error.bad_request("a dissent needs a comment"), "comment")
    }

    if state.reviews.count_by(it => it.reviewer, (id, tx.user_id)) >= max_reviews_of_one_proposal {
      fail error.conflict(
        "you may review a proposal {max_reviews_of_one_proposal} times",
        code: "too_many",
      )
    }

    review = Review {
      edition: proposal.edition,
      reviewer_id: tx.user_id,
      reviewer: reviewer.name,
      seats: held,
      verdict: new.verdict,
      comment: new.comment,
      given_at: tx.now,
      as_of: state.newest_release(),
    }

    state.reviews.insert((id, tx.new_id()), review)
    Created(view(id, review)).respond()
  })
}

data ReviewView is Json {
  proposal: Text,
  reviewer: Text,
  seats: List<Text>,
  verdict: Verdict,
  comment: Text?,
  given_at: Moment,
  as_of: Int,
}

data Reviews { reviews: List<ReviewView>, next: Text? }
Reviews is Json { writes_null = true }

fn view(proposal: Str, review: Review) -> ReviewView {
  ReviewView {
    proposal,
    reviewer: review.reviewer,
    seats: review.seats.map(seat => seat.label()),
    verdict: review.verdict,
    comment: review.comment,
    given_at: review.given_at,
    as_of: review.as_of,
  }
}

type PageSize = Int where 1 <= it <= 200
data Wanted is http.Query { from: Text = "", limit: PageSize = 50 }

type Key = (Text, Text)

// The store ignores a cursor that isn't for these rows, and gives their first page. A real one
// comes after some review, and reviews are never removed, so it can't lead to that page.
fn page_of<O: store.Order<Key, Review, store.InMemory>>(
  rows: store.Iter<Key, Review, store.InMemory, O>,
  wanted: Wanted,
) -> Reviews {
  page = rows.page(wanted.from, wanted.limit, (key, review) => (copy key, view(key.0, review)))
  if not wanted.from.is_empty() and page.items.first()?.0 == rows.limit(1).keys().first() {
    fail error.with_field(error.bad_request("it has to be this list's `next`"), "from")
  }

  Reviews { reviews: page.items.map(item => copy item.1), next: page.next }
}

fn list(caller: SignedIn<Text>, request: Request, id: Str, wanted: Wanted) -> Reviews {
  database.read(request, state => {
    access.require_reader(state, caller.id, caller.role)
    if not state.proposals.has(id) { fail error.not_found() }
    page_of(state.reviews.all().under(id), wanted)
  })
}

// This covers every proposal that was made for the edition, so a dissent isn't shaken off by
// withdrawing a proposal and submitting it again.
fn list_dissent(caller: SignedIn<Text>, request: Request, number: Int, wanted: Wanted) -> Reviews {
  database.read(request, state => {
    access.require_reader(state, caller.id, caller.role)
    refusals.require_frozen_or_next(state, number)
    page_of(state.reviews.all_with_key(it => it.dissent, number), wanted)
  })
}
