// When the stops that aren't finished are expected, and whether the route or its courier is late.
part of route

// How long a stop may go unreported, after it should have been finished.
const grace_period = 30m

pub data Estimate { begins_at: Moment, finishes_at: Moment, is_late: Bool }

// When the first unfinished stop will be done: after the drive, any wait and the work, and no
// sooner than now.
pub spec fn Route.next_finish(self, travel: Travel, now: Moment) -> Moment? {
  done = @finished_at.size
  visit = (try @stops.get(done)).visit
  from = if done == 0 { @shift.start_location } else { @stops[done - 1].visit.location }
  arrives_at =
    @sets_off_at + Duration.from_seconds((try travel.supplied(from, visit.location)).seconds)
  max(max(arrives_at, visit.opens) + Duration.from_seconds(visit.service_seconds), now)
}

// Whether `estimate` is what the timetable says of the stop at `index`.
pub spec fn Route.is_estimate(
  self,
  estimate: Estimate,
  travel: Travel,
  now: Moment,
  index: Int,
) -> Bool {
  0 <= index < @stops.size
    and timetable.begins(self, travel, now, index) == estimate.begins_at
    and timetable.leaves(self, travel, now, index + 1) == estimate.finishes_at
    and estimate.is_late == (estimate.begins_at > @stops[index].visit.closes)
}

// Returns an estimate for each stop that isn't finished.
pub fn Route.forecast(self, travel: Travel, now: Moment) -> List<Estimate> {
  claim result.size == @stops.size - @finished_at.size
  claim if result.size > 0 { result[0].finishes_at == @next_finish(travel, now) }
  claim every ahead in 0..result.size {
    @is_estimate(result[ahead], travel, now, @finished_at.size + ahead)
  }

  var estimates = List<Estimate>(), leaves_at = @sets_off_at
  for index in @finished_at.size..@stops.size {
    invariant estimates.size == index - @finished_at.size
    invariant timetable.leaves(self, travel, now, index) == leaves_at

    // The estimates so far are the timetable's.
    invariant every ahead in 0..estimates.size {
      @is_estimate(estimates[ahead], travel, now, @finished_at.size + ahead)
    }

    visit = @stops[index].visit
    leg = travel.known_leg(@location_after(index), visit.location)
    arrives_at = leaves_at + Duration.from_seconds(leg.seconds)
    service = Duration.from_seconds(visit.service_seconds)

    // A stop that hasn't been reported can't finish any sooner than now.
    begins_at = max(max(arrives_at, visit.opens), now - service)
    leaves_at = begins_at + service
    estimates.push(Estimate {
      begins_at,
      finishes_at: leaves_at,
      is_late: begins_at > visit.closes,
    })
  }

  estimates
}

// Whether a stop that can still move is expected to miss its window, or the route to miss its end.
pub fn Route.is_running_late(self, travel: Travel, now: Moment) -> Bool {
  estimates = @forecast(travel, now)
  movable = estimates[@fixed_count(now) - @finished_at.size..]
  movable.any(it => it.is_late) or (estimates.last()?.finishes_at else now) > @shift.ends_at
}

// We can't know where such a courier is, so their route takes no job.
pub fn Route.is_overdue(self, travel: Travel, now: Moment) -> Bool {
  claim result == timetable.is_overdue(self, travel, now)

  if not @is_heading(now) { return false }
  visit = @stops[@finished_at.size].visit
  begins_at = max(@sets_off_at + @next_drive(travel), visit.opens)
  now > begins_at + Duration.from_seconds(visit.service_seconds) + grace_period
}
