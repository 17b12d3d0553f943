// Taking a confirmed job off its route.
part of route

pub spec fn Route.stops_without(self, job: Str) -> [Stop] { @stops.filter(stop => stop.job != job) }

// Whether this route is `was` without the job's stops, none of which was fixed. A courier who is on
// their way carries on, and any other sets off when they have to.
pub spec fn Route.is_without(self, was: Route, id: Str, travel: Travel, now: Moment) -> Bool {
  (every stop in was.stops[..was.fixed_count(now)] { stop.job != id })
    and @stops == was.stops_without(id)
    and @finished_at == was.finished_at
    and @vehicle == was.vehicle
    and @capacity == was.capacity
    and @shift == was.shift
    and @is_closed == was.is_closed
    and if was.is_heading(now) or @finished_at.size == @stops.size {
      @sets_off_at == was.sets_off_at and @is_departure_final == was.is_departure_final
    } else {
      timetable.is_planned_afresh(self, travel, now)
    }
}

// Fails with a Refusal, or with the first leg that the remaining route would lack.
pub fn Route.withdraw(edit self, travel: Travel, id: Str, job: Job, now: Moment) {
  require @stops.filter(stop => stop.job == id) == [job.pickup_stop(id), job.delivery_stop(id)]
  claim if fails { identical(self, old self) }
  claim if succeeds {
    @is_without(old self, id, travel, now) and timetable.is_no_later(self, old self, travel, now)
  }

  // Every other job keeps its stops, and no fixed stop moves.
  claim every other: Text {
    if other != id { @stops_of(other) == (old self).stops_of(other) }
  }

  claim if succeeds { @stops_of(id).size == 0 }
  claim (old @stops)[..(old self).fixed_count(now)].is_prefix_of(@stops)

  // It's never refused if the route can do without the job.
  claim every rest: Route {
    if rest.is_without(old self, id, travel, now)
        and timetable.is_no_later(rest, old self, travel, now) {
      succeeds
    }
  }

  if @stops[..@fixed_count(now)].any(stop => stop.job == id) { fail Refusal.under_way }

  proof feasibility.lighter_without_job(@stops, id, job, @finished_at.size, @capacity)
  proof feasibility.removes_one_job(@stops, id, @fixed_count(now))
  var remaining = Route { ..self, stops: @stops.filter(stop => stop.job != id) }
  if remaining.find_missing_leg(travel) is some(leg) { fail leg }
  if remaining.has_unfinished_stop() and not @is_heading(now) {
    remaining.plan_departure(travel, now)
  }

  if not remaining.is_no_later_than(self, travel, now) { fail Refusal.breaks_promise }
  self = remaining
}

fn Route.find_missing_leg(self, travel: Travel) -> MissingLeg? {
  for index in @finished_at.size..@stops.size {
    (from, to) = (@location_after(index), @stops[index].visit.location)
    if travel.leg(from, to) is none { return MissingLeg { from, to } }
  }

  none
}

// A direct leg can be slower than a detour, so a route with fewer stops may be the later one.
pub fn Route.is_no_later_than(self, was: Route, travel: Travel, now: Moment) -> Bool {
  require @finished_at == was.finished_at and @stops.size <= was.stops.size
  claim result == timetable.is_no_later(self, was, travel, now)

  done = @finished_at.size
  (estimates, old_estimates) = (@forecast(travel, now), was.forecast(travel, now))
  for index in done..@stops.size {
    estimate = estimates[index - done]
    if not estimate.is_late { continue }
    ahead = was.stops[done..].find(@stops[index]) else panic("a withdrawal adds no stop")
    if estimate.begins_at > old_estimates[ahead].begins_at { return false }
  }

  last = estimates.last() else return true
  last.finishes_at <= max(@shift.ends_at, old_estimates[old_estimates.size - 1].finishes_at)
}
