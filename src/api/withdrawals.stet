// Taking a confirmed job off its route, so that it's waiting again.
import error
import server/http { Request, Response, SignedIn }
import server/private_rows { Private }
import server/verbs { Verbs }
import /src/access { Dispatcher }
import /src/job { Job }
import /src/route { Refusal, Route }
import /src/state { database, Order, State }
import /src/travel { MissingLeg }
import ./refusals
import ./route_view

pub fn add_routes(edit router: http.Router<Text>) {
  router.write("POST /jobs/:id/withdraw", withdraw)
}

// `route` is the job's route, as it is without the job.
pub data Withdrawal { job: Job, route_id: Text, courier: Text, route: Route, saved_cost: Int }

fn withdraw(dispatcher: Dispatcher, request: Request, id: Str) -> Response {
  database.write(request, dispatcher.caller, (state, tx) => {
    Withdrawal { route_id, courier, route, .. } =
      take_off(edit state, dispatcher.caller, id, tx.now)
    http.json_of(200, route_view.of(route_id, courier, route, state.travel, tx.now))
  })
}

// Works out a withdrawal, or fails with its refusal. It saves nothing.
pub fn plan(state: State, caller: SignedIn<Text>, id: Str, now: Moment) -> Withdrawal {
  order = error.found(state.orders.get(id))
  route_id = order.route else fail error.conflict("This job is on no route.", code: "not_confirmed")
  var (courier, route) = access.find_route(state, caller, route_id)
  old_cost = route.driving_cost(state.travel)
  route.withdraw(state.travel, id, order.job, now) catch why {
    fail match why {
      Refusal(refusal) => refusals.to_error(refusal)
      MissingLeg(leg) => refusals.missing_leg(leg)
    }
  }

  saved_cost = old_cost - route.driving_cost(state.travel)
  Withdrawal { job: order.job, route_id, courier, route, saved_cost }
}

pub fn take_off(edit state: State, caller: SignedIn<Text>, id: Str, now: Moment) -> Withdrawal {
  withdrawal = plan(state, caller, id, now)
  state.routes.put(withdrawal.route_id, Private(withdrawal.courier, withdrawal.route))
  state.orders.put(id, Order { job: withdrawal.job })
  withdrawal
}
