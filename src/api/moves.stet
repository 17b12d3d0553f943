// Moving a confirmed job to another route: a withdrawal and a confirmation, in one change.
import error
import format
import json { Json }
import server/http { Request, Response, SignedIn }
import server/members { Members }
import server/verbs { Verbs }
import /src/access { Dispatcher }
import /src/route { Route }
import /src/state { database, State }
import ./dispatch { ObstacleView, Proposal, RouteChoice, Scope }
import ./route_view
import ./withdrawals

pub fn add_routes(edit router: http.Router<Text>) {
  router.read("GET /jobs/:id/move", propose)
  router.write("POST /jobs/:id/move", confirm)
}

// `saved_cost` is how much less the old route's driving would cost, which may be negative.
data Move is Json { to: format.Flat<Proposal>, from_route: Text, saved_cost: Int }

data MoveReply { proposal: Move?, obstacles: List<ObstacleView> = [] }
MoveReply is Json { writes_null = true }

fn propose(dispatcher: Dispatcher, request: Request, id: Str, choice: RouteChoice) -> MoveReply {
  (now, accounts) = (Clock.now(), database.members())
  database.read(request, state => find_move(state, accounts, dispatcher.caller, id, choice, now))
}

fn find_move(
  state: State,
  accounts: Members,
  caller: SignedIn<Text>,
  id: Str,
  choice: RouteChoice,
  now: Moment,
) -> MoveReply {
  withdrawal = withdrawals.plan(state, caller, id, now)
  if choice.route == withdrawal.route_id { fail same_route() }

  scope = Scope { route: choice.route, left_out: withdrawal.route_id }
  reply = dispatch.answer(state, accounts, caller, id, withdrawal.job, scope, now)
  best = reply.proposal else return MoveReply { proposal: none, obstacles: reply.obstacles }
  MoveReply {
    proposal: Move {
      to: format.Flat(best),
      from_route: withdrawal.route_id,
      saved_cost: withdrawal.saved_cost,
    },
  }
}

fn confirm(dispatcher: Dispatcher, request: Request, id: Str, move: Move) -> Response {
  database.write(request, dispatcher.caller, (state, tx) => {
    (courier, route) = make_move(edit state, tx.members, dispatcher.caller, id, move, tx.now)
    http.json_of(200, route_view.of(move.to.value.route, courier, route, state.travel, tx.now))
  })
}

// Returns the new route and its courier. It may fail with the job on neither route, and relies on
// the store to save nothing of a change that fails.
fn make_move(
  edit state: State,
  accounts: Members,
  caller: SignedIn<Text>,
  id: Str,
  move: Move,
  now: Moment,
) -> (Text, Route) {
  if error.found(state.orders.get(id)).route != move.from_route {
    fail error.conflict("This job isn't on that route now. Ask again.", code: "stale_proposal")
  }

  withdrawal = withdrawals.take_off(edit state, caller, id, now)
  to = move.to.value
  if to.route == move.from_route { fail same_route() }

  booked = dispatch.book(edit state, accounts, caller, id, to.route, to.placement(), now)
  if withdrawal.saved_cost != move.saved_cost {
    fail error.conflict("This isn't what the move saves now. Ask again.", code: "stale_proposal")
  }

  booked
}

fn same_route() -> error.Error {
  error.conflict("This job is on that route already.", code: "same_route")
}
