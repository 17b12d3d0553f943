// A route as it's sent to its courier and to dispatchers.
import json { Json }
import /src/route { Route }

pub data RouteView is Json {
  id: Text,
  vehicle: Text,
  capacity: Int,
  courier: Text,
  start_location: Text,
  starts_at: Moment,
  ends_at: Moment,
  is_closed: Bool,
}

pub fn of(id: Str, courier: Str, route: Route) -> RouteView {
  RouteView {
    id,
    vehicle: route.vehicle,
    capacity: route.capacity,
    courier,
    start_location: route.shift.start_location,
    starts_at: route.shift.starts_at,
    ends_at: route.shift.ends_at,
    is_closed: route.is_closed,
  }
}
