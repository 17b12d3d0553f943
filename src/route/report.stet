// A courier's reports: setting off for a stop, and finishing it.
part of route

// Whether one of the stops from `start` up to `end` is the one that a report names.
pub spec fn Route.has_stop(self, job: Str, kind: StopKind, start: Int, end: Int) -> Bool {
  any index in 0..@stops.size {
    start <= index < end and @stops[index].job == job and @stops[index].kind == kind
  }
}

// Whether a report of this stop is to be accepted: it's finished already, or it's the next one and
// the route has started.
spec fn Route.takes_report(self, job: Str, kind: StopKind, now: Moment) -> Bool {
  done = @finished_at.size
  has_started = now >= @shift.starts_at or done > 0 or @is_departure_final
  @has_stop(job, kind, 0, done) or (@has_stop(job, kind, done, done + 1) and has_started)
}

// Reporting a stop again changes nothing, so a courier who got no reply can safely retry.
pub fn Route.finish(edit self, travel: Travel, job: Str, kind: StopKind, now: Moment) {
  spec is_repeat = (old self).has_stop(job, kind, 0, (old @finished_at).size)
  claim succeeds == (old self).takes_report(job, kind, now)

  // It finishes that one stop, and plans the drive to the next. Nothing else ever changes.
  claim if succeeds and not is_repeat {
    @finished_at == old @finished_at + [now]
      and (@finished_at.size == @stops.size or timetable.is_planned_afresh(self, travel, now))
  } else {
    identical(self, old self)
  }

  claim @stops == old @stops and @is_closed == old @is_closed and @capacity == old @capacity

  if @reported_index(job, kind, now) < @finished_at.size { return }
  @finished_at.push(now)
  @is_departure_final = false
  if @has_unfinished_stop() { @plan_departure(travel, now) }
}

// A courier who is waiting to leave for this stop is heading for it from now.
pub fn Route.set_off(edit self, job: Str, kind: StopKind, now: Moment) {
  spec done = (old @finished_at).size
  spec is_finished = (old self).has_stop(job, kind, 0, done)
  claim succeeds == (old self).takes_report(job, kind, now)

  claim if succeeds and not is_finished and (old self).fixed_count(now) == done {
    identical(self, Route { ..old self, sets_off_at: now, is_departure_final: true })
  } else {
    identical(self, old self)
  }

  claim @stops == old @stops and @finished_at == old @finished_at

  if @reported_index(job, kind, now) < @fixed_count(now) { return }
  @sets_off_at = now
  @is_departure_final = true
}

// A report has to name a finished stop, or the next one of a route that has started.
fn Route.reported_index(self, job: Str, kind: StopKind, now: Moment) -> Size {
  index =
    @stops.find_where(stop => stop.job == job and stop.kind == kind) else fail Refusal.unknown_stop
  if index < @finished_at.size { return index }
  if not @has_started(now) { fail Refusal.not_started }
  if index > @finished_at.size { fail Refusal.out_of_order }
  index
}

// What the courier has done counts too, in case the clock has been set back.
pub fn Route.has_started(self, now: Moment) -> Bool {
  now >= @shift.starts_at or not @finished_at.is_empty() or @is_departure_final
}
