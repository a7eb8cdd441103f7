// Refusals that name the accounts or transfers at fault. An error's own message is logged, so it
// can't hold a caller's text, and the names are only added to the reply.
import error
import json { Json }
import server/http { Request, Response }

// Fails with this refusal, unless `names` is empty.
pub fn if_any(names: [Text], take refusal: error.Error) {
  if not names.is_empty() {
    fail error.with_sentence(refusal, `At fault: {names}`, [("names", names.join(", "))])
  }
}

data Refusal is Json { error: Text, message: Text }

pub fn respond(request: Request, failure: error.Error) -> Response {
  some((_, [("names", names)])) = failure.sentence() else return http.coded_errors(request, failure)
  message = "{failure.public_message()}: {names}"
  http.json(failure.status, json.encode(Refusal { error: failure.client_code(), message }))
}
