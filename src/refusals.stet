// Gives each report that's refused with 400 or 409 a code. The library refuses one that it can't
// read before the handler runs, and mostly has no code for that.
import error { Error }
import json
import server/http { Request, Response }
import ./reports { Refusal }

pub fn explain(refusal: Refusal) -> Error {
  problem = refusal.problem
  error.with_field(
    error.new(problem.status, "{problem.explanation}", code: "{problem}"),
    refusal.field,
  )
}

fn lacks_code(failure: Error) -> Bool {
  failure.status is 400 | 409 and failure.client_code().is_empty()
}

// This gets the route's failures, while the body can still be read, and passes each of them on.
pub fn name_long_list(request: Request, failure: Error) -> Response {
  if not lacks_code(failure) { fail failure }
  body = request.any_sent().json() catch _ { fail failure }
  for field in ["snapshots", "deleted"] {
    if body.at(field).as_list() is some(items) and items.count() > reports.max_per_report {
      fail explain(Refusal { problem: :too_many_entries, field })
    }
  }

  fail failure
}

// This gets all of the server's failures, including those that never reach a route.
pub fn reply(request: Request, failure: Error) -> Response {
  is_report = request.method == "POST" and request.path == "/reports"
  if not (is_report and lacks_code(failure)) { return http.json_errors(request, failure) }
  body = json.object().put("error", failure.public_message()).put("code", "malformed")
  field = error.field_of(failure)
  text = if field.is_empty() { body.finish() } else { body.put("field", field).finish() }
  http.json(failure.status, text)
}
