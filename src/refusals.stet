// How the service says no: with a code for programs, and a message that names what's at fault.
import error
import json
import server/http { Request, Response }
import ./bodies
import ./codebook { max_categories, max_listed_answers, Refusal }
import ./names { max_short_text_bytes }
import ./state { Edition, Proposal, State }

// The subject is the caller's own text, so it goes in the response and not in the log.
pub fn about(status: u16, code: error.Sentence, message: Literal, subject: Str) -> error.Error {
  error.with_sentence(error.new(status, code: code), message, [("subject", "{subject}")])
}

pub fn error_for(refusal: Refusal) -> error.Error {
  match refusal {
    :code_taken(code) => about(422, "code_taken", `The code {subject} has already been used.`, code)
    :unknown_category(code) =>
      about(422, "unknown_category", `There is no category {subject}.`, code)
    :just_made(code) =>
      about(422, "just_made", `A proposal can't make {subject} and then split or merge it.`, code)
    :blank => error.new(422, "a name or an answer has only invisible characters", code: "blank")
    :answer_too_long => error.new(
      422,
      "a listed answer may have {max_short_text_bytes} bytes in the form that it's matched in",
      code: "too_large",
    )
    :list_too_large => error.new(
      422,
      "a list may have {max_categories} categories and {max_listed_answers} listed answers",
      code: "too_large",
    )
  }
}

pub fn latest_edition(state: State) -> Edition {
  state.latest_edition()
    else fail error.conflict("the first edition hasn't been loaded", code: "no_baseline")
}

pub fn require_frozen_or_next(state: State, edition: Int) {
  if edition < 1 or edition > state.next_edition() { fail error.not_found() }
}

pub fn open_proposal(state: State, id: Str) -> Proposal {
  proposal =
    state.proposals.get(id) else fail about(404, "not_found", `There is no proposal {subject}.`, id)
  if state.status(id) != :open {
    fail about(409, "not_open", `Proposal {subject} is no longer open.`, id)
  }

  proposal
}

pub fn already_frozen(edition: Int) -> error.Error {
  error.conflict("edition {edition} is already frozen", code: "already_frozen")
}

pub fn respond(request: Request, failure: error.Error) -> Response {
  if http.refusal_of(failure) is some(:too_large) {
    return http.coded_errors(request, bodies.too_many_bytes())
  }

  (sentence, values) = failure.sentence() else return http.coded_errors(request, failure)
  var message = sentence
  for (name, value) in values { message = message.replace("\{{name}}", value) }

  body = json.object().put("error", failure.client_code()).put("message", message).finish()
  http.json(failure.status, body)
}
