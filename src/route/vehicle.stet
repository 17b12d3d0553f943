// Changing the route's vehicle, or that vehicle's capacity.
part of route

// It has to be enough for what's on board, and for the load on every leg that's still to come.
pub fn Route.set_capacity(edit self, capacity: Load) {
  claim succeeds == timetable.can_go_on_with(old self, capacity)
  claim identical(self, if succeeds { Route { ..old self, capacity } } else { old self })

  for count in @finished_at.size..@stops.size + 1 {
    if @load_after(count) > capacity { fail Refusal.overloaded }
  }

  @capacity = capacity
}

pub fn Route.swap_vehicle(edit self, vehicle: Str, capacity: Load) {
  require not @is_closed and vehicle != @vehicle
  claim succeeds == timetable.can_go_on_with(old self, capacity)
  claim identical(self, if succeeds { Route { ..old self, vehicle, capacity } } else { old self })

  @set_capacity(capacity)
  @vehicle = vehicle
}
