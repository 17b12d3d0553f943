// A route as it was saved before couriers could wait for a stop.
part of route

type RouteV1 {
  vehicle: Text,
  capacity: Load,
  shift: Shift,
  stops: List<Stop> = [],
  finished_at: List<Moment> = [],
  sets_off_at: Moment,
  is_closed: Bool = false,
}
  claim @finished_at.size <= @stops.size
  claim if @is_closed { @finished_at.size == @stops.size }
  claim if @finished_at.is_empty() { @sets_off_at >= @shift.starts_at }

  // allow(slow-guard): a route has at most `max_stops` stops.
  claim every count in 0..=@stops.size {
    @stops[..count].sum(stop => load_change(stop)) <= @capacity
  }

pub RouteV1 is store.Row

fn from_v1(was: RouteV1) -> Route {
  // A stop that was fixed still is.
  claim every now: Moment {
    if was.finished_at.size < was.stops.size
        and (now >= was.shift.starts_at or was.finished_at.size > 0) {
      result.is_heading(now)
    }
  }

  claim result.stops == was.stops and result.finished_at == was.finished_at
  claim result.sets_off_at == was.sets_off_at

  // Otherwise the first drive was due at the shift's start, and only the clock can tell.
  has_left = not was.finished_at.is_empty() or was.sets_off_at > was.shift.starts_at
  Route {
    vehicle: was.vehicle,
    capacity: was.capacity,
    shift: was.shift,
    stops: was.stops,
    finished_at: was.finished_at,
    sets_off_at: was.sets_off_at,
    is_departure_final: has_left and was.finished_at.size < was.stops.size,
    is_closed: was.is_closed,
  }
}
