// Proposing where a job's stops go on this route, and confirming that.
part of route

// The stops that can still move, and the vehicle as it will be once it's free to go to them.
pub fn Route.outlook(self, travel: Travel, now: Moment) -> Outlook {
  claim result.stops == @stops[@fixed_count(now)..]
  claim result.load == @stops[..@fixed_count(now)].sum(stop => load_change(stop))
  claim result.capacity == @capacity and result.ends_at == @shift.ends_at
  claim result.location
    == if @fixed_count(now) == 0 {
      @shift.start_location
    } else {
      @stops[@fixed_count(now) - 1].visit.location
    }

  claim if @fixed_count(now) > @finished_at.size {
    result.leaves_at == @next_finish(travel, now)
  } else {
    result.leaves_at == max(@shift.starts_at, now)
  }

  fixed = @fixed_count(now)
  Outlook {
    location: @location_after(fixed),
    leaves_at: if @is_heading(now) {
      @forecast(travel, now)[0].finishes_at
    } else {
      @earliest_departure(now)
    },
    load: @load_after(fixed),
    capacity: @capacity,
    ends_at: @shift.ends_at,
    stops: @stops[fixed..],
  }
}

pub fn Route.is_full(self) -> Bool { @stops.size + 2 > max_stops }

// The indexes that a job's two stops would have among all of the route's stops.
pub data Placement { pickup_index: Int, delivery_index: Int, added_cost: Int }

// What it would add to give the job's stops these indexes, or none if that isn't feasible or would
// move a fixed stop. `outlook` is the route's.
pub spec fn Route.cost_at(
  self,
  travel: Travel,
  outlook: Outlook,
  pickup: Stop,
  delivery: Stop,
  pickup_index: Int,
  delivery_index: Int,
) -> Int? {
  if @is_closed or @stops.size + 2 > max_stops { return none }
  fixed = @stops.size - outlook.stops.size
  feasibility.added_cost(
    travel,
    outlook,
    pickup,
    delivery,
    pickup_index - fixed,
    delivery_index - fixed - 1,
  )
}

// Returns the cheapest feasible placement, or none if there isn't one or the courier is overdue.
pub fn Route.propose(self, travel: Travel, id: Str, job: Job, now: Moment) -> Placement? {
  spec ahead = @outlook(travel, now)
  spec pickup = Stop { job: id, kind: :pickup, load: job.load, visit: job.pickup }
  spec delivery = Stop { job: id, kind: :delivery, load: job.load, visit: job.delivery }
  spec is_overdue = timetable.is_overdue(self, travel, now)
  claim if is_overdue { result is none }
  claim if result is some(best) {
    @cost_at(travel, ahead, pickup, delivery, best.pickup_index, best.delivery_index)
      == best.added_cost
  }

  claim every i: Int, j: Int {
    if not is_overdue and @cost_at(travel, ahead, pickup, delivery, i, j) is some(cost) {
      result is some(best) and best.added_cost <= cost
    }
  }

  // A tie goes to the earliest pickup, and then to the earliest delivery.
  claim every i: Int, j: Int {
    if result is some(best) and @cost_at(travel, ahead, pickup, delivery, i, j) == best.added_cost {
      best.pickup_index < i or (best.pickup_index == i and best.delivery_index <= j)
    }
  }

  if @is_closed or @is_full() or @is_overdue(travel, now) { return none }
  outlook = @outlook(travel, now)
  best = try insertion.cheapest(travel, outlook, job.pickup_stop(id), job.delivery_stop(id))
  fixed = @fixed_count(now)
  Placement {
    pickup_index: fixed + best.pickup_gap,
    delivery_index: fixed + best.delivery_gap + 1,
    added_cost: best.added_cost,
  }
}

// Adds the job only if `placement` is what the route would propose now, at the same cost.
pub fn Route.confirm(
  edit self,
  travel: Travel,
  id: Str,
  job: Job,
  placement: Placement,
  now: Moment,
) {
  claim succeeds == ((old self).propose(travel, id, job, now) == placement)
  claim if fails { identical(self, old self) }
  claim if succeeds {
    (old self).fixed_count(now)
        <= placement.pickup_index
        < placement.delivery_index
        <= (old @stops).size + 1
      and @stops == with_job(
        old @stops,
        Stop { job: id, kind: :pickup, load: job.load, visit: job.pickup },
        Stop { job: id, kind: :delivery, load: job.load, visit: job.delivery },
        placement.pickup_index,
        placement.delivery_index - 1,
      )
  }

  // A job that's new to the route is picked up once and then delivered once. No other is touched.
  claim if succeeds and (old self).stops_of(id).size == 0 {
    @stops_of(id) == [job.pickup_stop(id), job.delivery_stop(id)]
  }

  claim every other: Text {
    if other != id { @stops_of(other) == (old self).stops_of(other) }
  }

  // Neither a finished stop nor the one that the courier is heading for moves.
  claim (old @stops)[..(old self).fixed_count(now)].is_prefix_of(@stops)
  claim @finished_at == old @finished_at and @capacity == old @capacity

  // The route as it now stands expects to keep the window of every other stop, and its own end.
  claim if succeeds {
    timetable.is_on_time_from(self, travel, now, (old self).fixed_count(now))
  }

  // A courier who is on their way isn't held up, and any other sets off when they have to.
  claim if (old self).fixed_count(now) > @finished_at.size {
    timetable.begins(self, travel, now, @finished_at.size)
      == timetable.begins(old self, travel, now, @finished_at.size)
  }

  claim if succeeds and not (old self).is_heading(now) {
    timetable.is_planned_afresh(self, travel, now)
  } else {
    @sets_off_at == old @sets_off_at and @is_departure_final == old @is_departure_final
  }

  if @is_closed { fail Refusal.closed }
  if @is_overdue(travel, now) { fail Refusal.courier_overdue }
  if @propose(travel, id, job, now) != placement { fail Refusal.stale_proposal }

  spec ahead = @outlook(travel, now)
  spec fixed = @fixed_count(now)
  spec rest = with_job(
    ahead.stops,
    job.pickup_stop(id),
    job.delivery_stop(id),
    placement.pickup_index - fixed,
    placement.delivery_index - fixed - 1,
  )
  spec kept = @stops[..fixed]
  proof feasibility.never_overloaded(travel, @capacity, feasibility.setting_out(ahead), rest)
  proof feasibility.loads_join(kept, rest, @finished_at.size, @capacity)

  was_heading = @is_heading(now)
  @stops.insert(placement.pickup_index, job.pickup_stop(id))
  @stops.insert(placement.delivery_index, job.delivery_stop(id))
  if not was_heading { @plan_departure(travel, now) }

  // Each job has the stops that it should.
  spec (i, j) = (placement.pickup_index, placement.delivery_index - 1)
  spec (pickup, delivery) = (job.pickup_stop(id), job.delivery_stop(id))
  proof feasibility.adds_one_job(old @stops, pickup, delivery, i, j, id)
  prove every other: Text {
    if other != id { @stops_of(other) == (old self).stops_of(other) }
  } by {
    feasibility.adds_one_job(old @stops, pickup, delivery, i, j, other)
  }

  // The timetable takes up where the search did, so it finds the same trip feasible.
  prove @stops == kept + rest
  proof timetable.feasible_is_on_time(self, travel, now, fixed, feasibility.setting_out(ahead))
}
