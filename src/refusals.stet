// Refusals that quote what was sent. An error's own message may be logged, and a group can name a
// donor, so the message for the technician is passed beside it.
import error
import json { Json }
import server/http { Request, Response }

// The route has to be in a group that has `explain` for its errors.
pub fn quoting(take refusal: error.Error, field: Str, message: Str) -> error.Error {
  error.with_sentence(error.with_field(refusal, field), `{message}`, [("message", message)])
}

data ErrorResponse is Json { error: Text, message: Text, field: Text }

// Sends what `quoting` was given, in the shape of `http.coded_errors`.
pub fn explain(_: Request, failure: error.Error) -> Response {
  some((`{message}`, [(_, message)])) = failure.sentence() else fail failure
  field = error.field_of(failure)
  body = ErrorResponse { error: "{failure.client_code()}", message: "{field}: {message}", field }
  http.json(failure.status, json.encode(body))
}
