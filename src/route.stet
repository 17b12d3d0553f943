// One vehicle's shift: its stops in order, and how far the courier has got.
import server/store
import ./job { Stop, Time }
import ./travel { Location }
import ./vehicle { Load }

pub data Shift { start_location: Location, starts_at: Time, ends_at: Time }

pub type Route {
  pub readonly vehicle: Text,
  pub readonly capacity: Load,  // the vehicle's, for as long as the route is open
  pub readonly shift: Shift,
  pub readonly stops: List<Stop> = [],
  pub readonly is_closed: Bool = false,
}

pub Route is store.Row
pub Route is Equal

pub fn Route.new(vehicle: Str, capacity: Load, shift: Shift) -> Route {
  Route { vehicle, capacity, shift }
}

pub fn Route.set_capacity(edit self, capacity: Load) { @capacity = capacity }

pub fn Route.close(edit self) { @is_closed = true }
