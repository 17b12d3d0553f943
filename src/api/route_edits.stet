// Edits a stored route for a handler, and turns the route's refusals into replies.
import error
import server/http { SignedIn }
import server/private_rows { Private }
import /src/access
import /src/route { Refusal, Route }
import /src/state { State }

pub fn apply(
  edit state: State,
  caller: SignedIn<Text>,
  id: Str,
  change: fn(edit Route) fails Refusal,
) {
  var (courier, route) = access.find_route(state, caller, id)
  change(edit route) catch refusal { fail error.conflict(explain(refusal), code: "{refusal}") }
  state.routes.put(id, Private(courier, route))
}

table explain(refusal: Refusal) -> error.Sentence {
  :closed           => "This route is closed."
  :stale_proposal   => "This is no longer the route's cheapest feasible position. Ask for a new proposal."
  :not_started      => "This route hasn't started yet."
  :unknown_stop     => "This route has no such stop."
  :out_of_order     => "An earlier stop has to be finished first."
  :unfinished_stops => "This route has stops that aren't finished."
  :overloaded       => "The vehicle's open route has a leg with more load than that."
}
