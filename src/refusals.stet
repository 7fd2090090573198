// Error replies. One that's about a vessel names it, since a request may have hundreds.
import error
import json
import time { Date }
import server/http

pub fn about_vessel(code: Str, take refusal: error.Error) -> error.Error {
  error.with_sentence(refusal, `{vessel}`, [("vessel", code)])
}

// The refusal of a day of bottling that's before the ready date.
pub fn too_early(on: Date, today: Date) -> error.Error {
  if on < today {
    return error.bad_request("that date has passed", code: "bad_date")
  }

  error.bad_request("that's before the plan's ready date", code: "bad_date")
}

pub fn respond(request: http.Request, refusal: error.Error) -> http.Response {
  (_, [(_, vessel)]) = refusal.sentence() else return http.json_errors(request, refusal)
  body = json.object()
    .text("error", "{refusal.reason}")
    .text("code", refusal.client_code())
    .text("vessel", vessel)

  http.json(refusal.status, body.finish())
}
