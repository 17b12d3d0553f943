// The rules that `State.rules` checks for each route that a change adds or edits.
import server/saved_state { Tx }
import ./access { Role }
import ./route { Route }
import ./state { State }

// The old values are none for a new route.
pub data RouteChange { id: Text, old_courier: Text?, old_route: Route?, route: Route }

pub fn guard(change: RouteChange, after: State, edit tx: Tx) {
  route = change.route
  tx.guard_rule(
    "only a dispatcher, or its courier, changes a route",
    tx.role >= Role.dispatcher.rank or change.old_courier == tx.user_id,
  )

  tx.guard_rule(
    "a route has its vehicle's capacity",
    route.is_closed or after.vehicles.get(route.vehicle)?.capacity == route.capacity,
  )
}
