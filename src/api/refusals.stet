// The replies for a route's refusals.
import error
import json { Json }
import server/http { Request, Response }
import /src/route { Refusal }
import /src/travel { MissingLeg }

pub fn to_error(refusal: Refusal) -> error.Error {
  error.conflict(explain(refusal), code: "{refusal}")
}

table explain(refusal: Refusal) -> error.Sentence {
  :closed           => "This route is closed."
  :courier_overdue  => "This route's courier is overdue at a stop, and hasn't reported it."
  :stale_proposal   => "This isn't the route's cheapest feasible position now. Ask again."
  :not_started      => "This route hasn't started yet."
  :unknown_stop     => "This route has no such stop."
  :out_of_order     => "An earlier stop has to be finished first."
  :unfinished_stops => "This route has stops that aren't finished."
  :overloaded       => "The vehicle's open route has more load than that still to carry."
  :under_way        => "The courier is heading for this job's pickup, or has finished it."
  :breaks_promise   => "Without this job, another stop or the route's end would be late, or later."
}

data MissingLegReply is Json { error: Text, message: Text, missing_leg: MissingLeg }

// An error's own message can't hold a location's name, so the leg goes beside it for `respond`.
pub fn missing_leg(leg: MissingLeg) -> error.Error {
  error.with_sentence(
    error.conflict(code: "missing_leg"),
    "Without this job, the route needs a leg that hasn't been supplied.",
    [("from", leg.from), ("to", leg.to)],
  )
}

// Makes the reply to every failure. A missing leg is named as it is in an obstacle.
pub fn respond(request: Request, failure: error.Error) -> Response {
  if failure.sentence() is some((message, [("from", from), ("to", to)])) {
    reply = MissingLegReply { error: failure.code, message, missing_leg: MissingLeg { from, to } }
    return http.json(failure.status, json.encode(reply))
  }

  http.coded_errors(request, failure)
}
