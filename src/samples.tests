// Small worlds for tests. Times are in seconds from the epoch.
import ./job { Job, Time, Visit }
import ./route { Route, Shift }
import ./travel { Leg, Travel }

pub fn at(seconds: Int) -> Time { Moment.from_seconds(seconds) }

pub fn visit(location: Str, opens: Int = 0, closes: Int = 10_000, service: Int = 0) -> Visit {
  Visit { location, opens: at(opens), closes: at(closes), service_seconds: service }
}

pub fn job_between(from: Str, to: Str, load: Int = 1) -> Job {
  Job { load, pickup: visit(from), delivery: visit(to) }
}

// The locations "0" to "9" along one street. Each block takes 10 seconds and costs 1.
pub fn street() -> Travel {
  var roads = Travel()
  for from in 0..10 {
    for to in 0..10 {
      blocks = (from - to).abs()
      if blocks > 0 {
        roads.set_leg("{from}", "{to}", Leg { seconds: 10 * blocks, cost: blocks })
      }
    }
  }

  roads
}

pub fn empty_route(capacity: Int = 10, starts: Int = 0, ends: Int = 10_000) -> Route {
  Route("van", capacity, Shift { start_location: "0", starts_at: at(starts), ends_at: at(ends) })
}

// Confirms whatever the route proposes, on the street.
pub fn add_job(edit route: Route, id: Str, job: Job, now: Int = 0) {
  placement = route.propose(street(), id, job, at(now)) else panic("the job fits")
  route.confirm(street(), id, job, placement, at(now))
}
