// When the courier sets off for the next stop, which fixes that stop.
part of route

pub fn Route.may_be_waiting(self) -> Bool { @has_unfinished_stop() and not @is_departure_final }

pub fn Route.is_heading(self, now: Moment) -> Bool {
  @has_unfinished_stop() and (@is_departure_final or now >= @sets_off_at)
}

// How many stops can no longer move: the finished ones, and the one that the courier is heading
// for.
pub fn Route.fixed_count(self, now: Moment) -> Size {
  claim @finished_at.size <= result <= @stops.size
  claim if now < @sets_off_at and not @is_departure_final {
    result == @finished_at.size
  } else {
    result == min(@finished_at.size + 1, @stops.size)
  }

  @finished_at.size + if @is_heading(now) { 1 } else { 0 }
}

fn Route.next_drive(self, travel: Travel) -> Duration {
  require @finished_at.size < @stops.size

  next = @stops[@finished_at.size].visit.location
  Duration.from_seconds(travel.known_leg(@location_after(@finished_at.size), next).seconds)
}

// When to leave for the next stop: just in time for its window, if that's still to come.
fn Route.time_to_leave(self, travel: Travel, now: Moment) -> Moment {
  require @finished_at.size < @stops.size

  max(@earliest_departure(now), @stops[@finished_at.size].visit.opens - @next_drive(travel))
}

fn Route.earliest_departure(self, now: Moment) -> Moment { max(@shift.starts_at, now) }

fn Route.plan_departure(edit self, travel: Travel, now: Moment) {
  require @finished_at.size < @stops.size
  claim timetable.is_planned_afresh(self, travel, now)

  @sets_off_at = @time_to_leave(travel, now)
  @is_departure_final = @sets_off_at == now
}

// Whether `review_departure` has anything to change.
pub fn Route.needs_review(self, travel: Travel, now: Moment) -> Bool {
  claim result or timetable.is_review_of(self, self, travel, now)

  @may_be_waiting() and (now >= @sets_off_at or @time_to_leave(travel, now) != @sets_off_at)
}

// Brings a wait into line with the legs. A courier who has left keeps the time that they left at.
pub fn Route.review_departure(edit self, travel: Travel, now: Moment) {
  claim timetable.is_review_of(self, old self, travel, now)

  if @is_heading(now) {
    @is_departure_final = true
  } else if @has_unfinished_stop() {
    @plan_departure(travel, now)
  }
}
