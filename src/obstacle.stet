// Explains why a job doesn't fit on a route.
import json { Json }
import ./insertion { Outlook }
import ./job { Job }
import ./planner { Candidate }
import ./travel { MissingLeg, Travel }

// The first of these that applies is the one that's given.
pub table Reason    | message: Str {
  closed            | "The route is closed."
  no_courier        | "The route's courier has been disabled."
  courier_overdue   | "The route's courier is overdue at a stop, and hasn't reported it."
  route_full        | "The route has as many stops as it may have."
  vehicle_too_small | "The load is more than the vehicle's capacity."
  no_room           | "There's time for the job, but only while the vehicle is too full for it."
  route_late        | "The route is already expected to miss a window, or its own end."
  missing_leg       | "Some positions couldn't be tried, since a travel time hasn't been supplied."
  no_time           | "Every position would miss the job's windows, a promised window or the route's end."
}

pub Reason is Json

pub data Obstacle { reason: Reason, missing_leg: MissingLeg? = none }

// Call this only for a route that has no placement for the job.
pub fn find(travel: Travel, candidate: Candidate, id: Str, job: Job, now: Moment) -> Obstacle {
  route = candidate.route
  if route.is_closed { return Obstacle { reason: :closed } }
  if not candidate.has_courier { return Obstacle { reason: :no_courier } }
  if route.is_overdue(travel, now) { return Obstacle { reason: :courier_overdue } }
  if route.is_full() { return Obstacle { reason: :route_full } }
  if job.load > route.capacity { return Obstacle { reason: :vehicle_too_small } }

  // No leg ahead has more than the capacity on it, so this vehicle has room for the job anywhere.
  outlook = route.outlook(travel, now)
  roomy = Outlook { ..outlook, capacity: route.capacity + job.load }
  if insertion.cheapest(travel, roomy, job.pickup_stop(id), job.delivery_stop(id)) is not none {
    return Obstacle { reason: :no_room }
  }

  if route.is_running_late(travel, now) { return Obstacle { reason: :route_late } }
  missing_leg = find_missing_leg(travel, outlook, job)
  Obstacle { reason: if missing_leg is none { :no_time } else { :missing_leg }, missing_leg }
}

// Returns one of the legs that some position would need, if any is missing.
fn find_missing_leg(travel: Travel, outlook: Outlook, job: Job) -> MissingLeg? {
  (pickup, delivery) = (job.pickup.location, job.delivery.location)
  var needed: List<(Str, Str)> = [(outlook.location, pickup), (pickup, delivery)]
  for stop in outlook.stops {
    at = stop.visit.location
    needed.extend([(pickup, at), (at, pickup), (delivery, at), (at, delivery)])
  }

  (from, to) = try needed.first_where(((start, end)) => travel.leg(start, end) is none)
  MissingLeg { from, to }
}
