// Why a report is refused, and how the agent is told. Each 400 or 409 has a code.
//
// A report with several faults gets the first of these:
// 1. odd_key, from the library.
// 2. unknown_name, from the library, if the first fault in the body is an unknown field.
// 3. too_many_entries or else malformed, if the body isn't a `Report` for any other reason.
// 4. key_reused, from the library.
// 5. The rest of the table, in its order, from `Report.check`. That takes one snapshot at a time,
//    oldest first, and only looks for the last two once they have all passed.
import error { Error }
import json
import server/http { Request, Response }

pub const max_per_list = 10_000

pub table Problem    | status: u16 | explanation: Literal {
  too_many_entries   | 400         | "A list may have 10,000 entries, so split the report."
  malformed          | 400         | ""  // The library's own status and words are sent.
  taken_and_deleted  | 400         | "The report lists that snapshot as both taken and deleted."
  name_taken         | 409         | "A snapshot with another time or base has that name."
  bad_time           | 400         | "That's before 1970, or over an hour from now."
  unknown_base       | 409         | "A base has to be on record, or be an older snapshot in the same report."
  older_than_base    | 409         | "An incremental can't be older than its base."
  still_needed       | 409         | "An incremental that hasn't been deleted builds on that snapshot."
  too_many_snapshots | 409         | "The machine has too many snapshots, so delete some first."
}

// An error's message can't be given computed text, so this keeps the two in step.
expect Problem.too_many_entries.explanation.contains(" {max_per_list.with_commas()} ")

// `field` is the part of the report that's at fault, such as snapshots[2].
pub data Refusal { problem: Problem, field: Text }

pub fn Refusal.to_error(self) -> Error {
  error.with_field(error.new(@problem.status, "{@problem.explanation}", code: "{@problem}"), @field)
}

// ## A report that can't be read
// The library refuses it before the handler runs, and mostly has no code for that. Its failure goes
// to the route's handler of errors, and from there to the server's.

fn lacks_code(failure: Error) -> Bool {
  failure.status is 400 | 409 and failure.client_code().is_empty()
}

// Only this handler can still read the body. It passes other failures on as they are, so that the
// library logs their details.
pub fn on_route_failure(request: Request, failure: Error) -> Response {
  if lacks_code(failure) and find_long_list(request) is some(field) {
    fail Refusal { problem: :too_many_entries, field }.to_error()
  }

  fail failure
}

fn find_long_list(request: Request) -> Text? {
  body = request.any_sent().json() catch _ { return none }
  for field in ["snapshots", "deleted"] {
    if body.at(field).as_list() is some(items) and items.count() > max_per_list { return field }
  }

  none
}

pub fn on_server_failure(request: Request, failure: Error) -> Response {
  is_malformed = is_report(request) and lacks_code(failure)
  http.json_errors(request, if is_malformed { as_malformed(failure) } else { failure })
}

// Broken HTTP is refused before it has a route, so only this can show that it was a report.
fn is_report(request: Request) -> Bool { request.method == "POST" and request.path == "/reports" }

// The library's words were already meant for the client.
fn as_malformed(failure: Error) -> Error {
  coded = error.new(failure.status, error.any_text(failure.reason), code: "{Problem.malformed}")
  error.with_field(coded, error.field_of(failure))
}
