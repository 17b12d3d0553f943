// The replies for a route's refusals.
import error
import /src/route { Refusal }

pub fn to_error(refusal: Refusal) -> error.Error {
  error.conflict(explain(refusal), code: "{refusal}")
}

table explain(refusal: Refusal) -> error.Sentence {
  :closed           => "This route is closed."
  :stale_proposal   => "This isn't the route's cheapest feasible position now. Ask again."
  :not_started      => "This route hasn't started yet."
  :unknown_stop     => "This route has no such stop."
  :out_of_order     => "An earlier stop has to be finished first."
  :unfinished_stops => "This route has stops that aren't finished."
  :overloaded       => "The vehicle's open route has a leg with more load than that."
  :under_way        => "The courier is heading for this job's pickup, or has finished it."
  :breaks_promise   => "Without this job, another stop or the route's end would be late, or later."
}
