// The rules that `State.rules` checks at run time, a table at a time. The handlers refuse a bad
// request themselves, so these are for the day that one has a bug.
part of state

// This is kept out of `rules`, where each handler's proof would have to follow it, and runs out of
// time.
fn guard_change(before: State, after: State, edit tx: Tx) {
  // A new table won't compile until it's listed here, so that it gets its rules below.
  State { vehicles: _, travel: _, orders: _, routes: _ } = after

  guard_accounts(edit tx)
  guard_vehicles(before, after, edit tx)
  guard_legs(before, after, edit tx)
  guard_jobs(before, after, edit tx)
  guard_routes(before, after, edit tx)
}

fn guard_accounts(edit tx: Tx) {
  // Only an admin can disable an admin, so this leaves at least one.
  tx.guard_rule(
    "an admin isn't disabled after their own change",
    tx.role < Role.admin.rank or tx.members.get(tx.user_id)?.disabled != true,
  )
}

fn guard_vehicles(before: State, after: State, edit tx: Tx) {
  is_manager = tx.role >= Role.manager.rank
  tx.guard_rule(
    "only a manager sets up vehicles",
    after.vehicles.all_changes(before.vehicles, (_, _, _) => is_manager),
  )

  // A vehicle's row and its open route both have its capacity, and either could be edited.
  routes_match = after.vehicles.all_changes(before.vehicles, (name, _, vehicle) => {
    (_, stored) = after.routes.find(it => it.busy_vehicle, name) else return true
    read_as_owner(stored).capacity == vehicle?.capacity
  })

  tx.guard_rule("a route has its vehicle's capacity", routes_match)
}

fn guard_legs(before: State, after: State, edit tx: Tx) {
  is_manager = tx.role >= Role.manager.rank
  tx.guard_rule(
    "only a manager supplies legs",
    after.travel.legs.all_changes(before.travel.legs, (_, _, _) => is_manager),
  )
}

fn guard_jobs(before: State, after: State, edit tx: Tx) {
  is_dispatcher = tx.role >= Role.dispatcher.rank
  tx.guard_rule(
    "only a dispatcher changes jobs",
    after.orders.all_changes(before.orders, (_, _, _) => is_dispatcher),
  )

  confirmed_are_kept = after.orders.all_changes(before.orders, (_, was, order) => {
    was?.route is none or order?.job == was?.job
  })

  tx.guard_rule("a confirmed job keeps its load and its windows", confirmed_are_kept)

  confirmed_are_routed = after.orders.all_changes(before.orders, (id, _, order) => {
    route_id = order?.route else return true
    has_stop_on(after, route_id, id)
  })

  tx.guard_rule("a confirmed job is on its route", confirmed_are_routed)

  nothing_is_left = after.orders.all_changes(before.orders, (id, was, order) => {
    old_route_id = was?.route else return true
    order?.route == old_route_id or not has_stop_on(after, old_route_id, id)
  })

  tx.guard_rule("a job leaves no stop on its old route", nothing_is_left)
}

fn has_stop_on(state: State, route_id: Str, job_id: Str) -> Bool {
  stored = state.routes.get(route_id) else return false
  read_as_owner(stored).stops.any(stop => stop.job == job_id)
}

fn guard_routes(before: State, after: State, edit tx: Tx) {
  var changes = List<RouteChange>()
  none_removed = after.routes.all_changes(before.routes, (id, old_row, new_row) => {
    row = new_row else return false
    changes.push(RouteChange {
      id,
      old_courier: old_row?.owner,
      courier: row.owner,
      old_route: if old_row is some(was) { read_as_owner(was) } else { none },
      route: copy read_as_owner(row),
    })

    true
  })

  tx.guard_rule("a route is never removed", none_removed)
  for change in changes { route_rules.guard(change, after, edit tx) }
}
