// A route as it's sent to its courier and to dispatchers.
import format
import json { Json }
import /src/job { StopKind, Visit }
import /src/route { Estimate, Route }
import /src/travel { Travel }

pub type StopStatus = finished | heading | planned

// A stop has `finished_at` once it's finished, and `expected` until then.
pub data StopView {
  job: Text,
  kind: StopKind,
  load: Int,
  visit: format.Flat<Visit>,
  load_after: Int,
  status: StopStatus,
  finished_at: Moment?,
  expected: Estimate?,
}

pub data RouteView is Json {
  id: Text,
  vehicle: Text,
  capacity: Int,
  courier: Text,
  start_location: Text,
  starts_at: Moment,
  ends_at: Moment,
  is_closed: Bool,
  stops: List<StopView>,
}

pub fn of(id: Str, courier: Str, route: Route, travel: Travel, now: Moment) -> RouteView {
  RouteView {
    id,
    vehicle: route.vehicle,
    capacity: route.capacity,
    courier,
    start_location: route.shift.start_location,
    starts_at: route.shift.starts_at,
    ends_at: route.shift.ends_at,
    is_closed: route.is_closed,
    stops: stop_views(route, travel, now),
  }
}

fn stop_views(route: Route, travel: Travel, now: Moment) -> List<StopView> {
  (finished, fixed) = (route.finished_at.size, route.fixed_count(now))
  estimates = route.forecast(travel, now)
  var views = List<StopView>(), load_after = 0
  for index, stop in route.stops {
    load_after += stop.load_change()
    views.push(StopView {
      job: stop.job,
      kind: stop.kind,
      load: stop.load,
      visit: format.Flat(stop.visit),
      load_after,
      status: if index < finished {
        :finished
      } else if index < fixed {
        :heading
      } else {
        :planned
      },
      finished_at: route.finished_at.get(index),
      expected: if index < finished { none } else { estimates[index - finished] },
    })
  }

  views
}
