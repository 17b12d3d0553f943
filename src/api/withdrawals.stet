// Taking a confirmed job off its route, so that it's waiting again.
import error
import server/http { Request, Response, SignedIn }
import server/private_rows { Private }
import server/verbs { Verbs }
import /src/access { Dispatcher }
import /src/job { Job }
import /src/promises
import /src/route { Refusal, Route }
import /src/state { database, Order, State }
import /src/timetable
import /src/travel { MissingLeg }
import ./refusals
import ./route_view

pub fn add_routes(edit router: http.Router<Text>) {
  router.write("POST /jobs/:id/withdraw", withdraw)
}

// `route` is the job's route, as it is without the job.
pub data Withdrawal { job: Job, route_id: Text, courier: Text, route: Route, saved_cost: Int }

fn withdraw(dispatcher: Dispatcher, request: Request, id: Str) -> Response {
  database.write(request, dispatcher.caller, (state, tx) => {
    Withdrawal { route_id, courier, route, .. } =
      take_off(edit state, dispatcher.caller, id, tx.now)
    http.json_of(200, route_view.of(route_id, courier, route, state.travel, tx.now))
  })
}

// Whether this takes just the job's stops off its saved route, delays nothing, and saves what it
// says.
pub spec fn Withdrawal.is_right(self, state: State, id: Str, now: Moment) -> Bool {
  state.orders.row(id) == Order { job: @job, route: @route_id }
    and state.routes.row(@route_id)?.owner == @courier
    and promises.saved_route(state, @route_id) is some(was)
    and @route.is_without(was, id, state.travel, now)
    and timetable.is_no_later(@route, was, state.travel, now)
    and @saved_cost
      == timetable.driving_cost(was, state.travel, was.stops.size)
        - timetable.driving_cost(@route, state.travel, @route.stops.size)
}

// Works out a withdrawal, or fails with its refusal. It saves nothing.
pub fn plan(state: State, caller: SignedIn<Text>, id: Str, now: Moment) -> Withdrawal {
  claim if succeeds { result.is_right(state, id, now) }

  order = error.found(state.orders.get(id))
  route_id = order.route else fail error.conflict("This job is on no route.", code: "not_confirmed")
  var (courier, route) = access.find_route(state, caller, route_id)
  prove promises.saved_route(state, route_id) == route
  old_cost = route.driving_cost(state.travel)

  // allow(slow-guard): a route has at most `max_stops` stops.
  route.withdraw(state.travel, id, order.job, now) catch why {
    fail match why {
      Refusal(refusal) => refusals.to_error(refusal)
      MissingLeg(leg) => refusals.missing_leg(leg)
    }
  }

  saved_cost = old_cost - route.driving_cost(state.travel)
  Withdrawal { job: order.job, route_id, courier, route, saved_cost }
}

pub fn take_off(edit state: State, caller: SignedIn<Text>, id: Str, now: Moment) -> Withdrawal {
  claim if succeeds {
    result.is_right(old state, id, now)
      and promises.saved_route(state, result.route_id) == result.route
      and state.routes.differs_only_at((old state).routes, result.route_id)
      and state.orders.row(id) == Order { job: result.job }
  }

  claim if promises.jobs_match_routes(old state) { promises.jobs_match_routes(state) }
  claim if promises.capacities_match(old state) { promises.capacities_match(state) }
  claim promises.keeps_stops_and_times(old state, state, now)

  withdrawal = plan(state, caller, id, now)
  state.routes.put(withdrawal.route_id, Private(withdrawal.courier, withdrawal.route))
  state.orders.put(id, Order { job: withdrawal.job })
  prove promises.saved_route(state, withdrawal.route_id) == withdrawal.route
  withdrawal
}
