// Moving a confirmed job to another route: a withdrawal and a confirmation, in one change.
import error
import format
import json { Json }
import server/http { Request, Response, SignedIn }
import server/members { Members }
import server/verbs { Verbs }
import /src/access { Dispatcher, Role }
import /src/promises
import /src/route { Route }
import /src/state { database, Order, State }
import ./dispatch { ObstacleView, Proposal, RouteChoice, Scope }
import ./route_view
import ./withdrawals { Withdrawal }

pub fn add_routes(edit router: http.Router<Text>) {
  router.read("GET /jobs/:id/move", propose)
  router.write("POST /jobs/:id/move", confirm)
}

// `saved_cost` is how much less the old route's driving would cost, which may be negative.
data Move is Json { to: format.Flat<Proposal>, from_route: Text, saved_cost: Int }

data MoveReply { proposal: Move?, obstacles: List<ObstacleView> = [] }
MoveReply is Json { writes_null = true }

fn propose(dispatcher: Dispatcher, request: Request, id: Str, choice: RouteChoice) -> MoveReply {
  (now, accounts) = (Clock.now(), database.members())
  database.read(request, state => find_move(state, accounts, dispatcher.caller, id, choice, now))
}

fn find_move(
  state: State,
  accounts: Members,
  caller: SignedIn<Text>,
  id: Str,
  choice: RouteChoice,
  now: Moment,
) -> MoveReply {
  spec order = state.orders.row(id)

  // The move is from the job's route to another, and is what that one would propose.
  claim if succeeds and result.proposal is some(move) {
    order is some(Order { job, route })
      and route == move.from_route
      and move.to.value.route != move.from_route
      and (choice.route is none or choice.route == move.to.value.route)
      and dispatch.offer_of(state, accounts, move.to.value.route, id, job, now)
        == move.to.value.placement()
  }

  // The job could be withdrawn, and that would save what the move says.
  claim if succeeds and result.proposal is some(move) {
    any withdrawal: Withdrawal {
      withdrawal.is_right(state, id, now) and withdrawal.saved_cost == move.saved_cost
    }
  }

  // No other route has a cheaper offer. A tie goes to the lowest id.
  claim every route_id: Text {
    if succeeds
        and order is some(Order { job, route })
        and route != route_id
        and (choice.route is none or choice.route == route_id)
        and dispatch.offer_of(state, accounts, route_id, id, job, now) is some(offer) {
      result.proposal is some(move)
        and (move.to.value.added_cost < offer.added_cost
          or (move.to.value.added_cost == offer.added_cost and move.to.value.route <= route_id))
    }
  }

  withdrawal = withdrawals.plan(state, caller, id, now)
  if choice.route == withdrawal.route_id { fail same_route() }

  scope = Scope { route: choice.route, left_out: withdrawal.route_id }
  reply = dispatch.answer(state, accounts, caller, id, withdrawal.job, scope, now)
  best = reply.proposal else return MoveReply { proposal: none, obstacles: reply.obstacles }
  MoveReply {
    proposal: Move {
      to: format.Flat(best),
      from_route: withdrawal.route_id,
      saved_cost: withdrawal.saved_cost,
    },
  }
}

fn confirm(dispatcher: Dispatcher, request: Request, id: Str, move: Move) -> Response {
  database.write(request, dispatcher.caller, (state, tx) => {
    (courier, route) = make_move(edit state, tx.members, dispatcher.caller, id, move, tx.now)
    http.json_of(200, route_view.of(move.to.value.route, courier, route, state.travel, tx.now))
  })
}

// Returns the new route and its courier. It may fail with the job on neither route, and relies on
// the store to save nothing of a change that fails.
fn make_move(
  edit state: State,
  accounts: Members,
  caller: SignedIn<Text>,
  id: Str,
  move: Move,
  now: Moment,
) -> (Text, Route) {
  // The job is on the route that was asked for, which would still have proposed just that.
  claim if succeeds and caller.role >= Role.dispatcher.rank {
    (old state).orders.row(id) is some(order)
      and order.route == move.from_route
      and state.orders.row(id) == Order { job: order.job, route: move.to.value.route }
      and promises.saved_route(state, move.to.value.route) == result.1
      and dispatch.offer_of(old state, accounts, move.to.value.route, id, order.job, now)
        == move.to.value.placement()
  }

  // The old route changes as for a withdrawal, which saves what was agreed.
  claim if succeeds {
    any withdrawal: Withdrawal {
      withdrawal.is_right(old state, id, now)
        and promises.saved_route(state, move.from_route) == withdrawal.route
        and withdrawal.saved_cost == move.saved_cost
    }
  }

  claim if succeeds and promises.jobs_match_routes(old state) { promises.jobs_match_routes(state) }
  claim if succeeds and promises.capacities_match(old state) { promises.capacities_match(state) }
  claim if succeeds { promises.keeps_stops_and_times(old state, state, now) }

  if error.found(state.orders.get(id)).route != move.from_route {
    fail error.conflict("This job isn't on that route now. Ask again.", code: "stale_proposal")
  }

  withdrawal = withdrawals.take_off(edit state, caller, id, now)
  to = move.to.value
  if to.route == move.from_route { fail same_route() }

  prove promises.saved_route(state, to.route) == promises.saved_route(old state, to.route)
  booked = dispatch.book(edit state, accounts, caller, id, to.route, to.placement(), now)
  if withdrawal.saved_cost != move.saved_cost {
    fail error.conflict("This isn't what the move saves now. Ask again.", code: "stale_proposal")
  }

  booked
}

fn same_route() -> error.Error {
  error.conflict("This job is on that route already.", code: "same_route")
}
