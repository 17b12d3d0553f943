// Proposing where a job goes, and confirming it.
import error
import json { Json }
import server/http { Request, Response, SignedIn }
import server/members { Members }
import server/private_rows { Private }
import server/verbs { Verbs }
import /src/access { Dispatcher }
import /src/obstacle { MissingLeg, Obstacle, Reason }
import /src/planner { Candidate }
import /src/route { Placement }
import /src/state { database, Order, State }
import ./refusals
import ./route_view

pub fn add_routes(edit router: http.Router<Text>) {
  router.read("GET /jobs/:id/proposal", propose)
  router.write("POST /jobs/:id/confirm", confirm)
}

// A proposal isn't stored and holds no room. The dispatcher sends it back to confirm it.
data Proposal is Json { route: Text, pickup_index: Int, delivery_index: Int, added_cost: Int }

data ObstacleView { route: Text, reason: Reason, message: Text, missing_leg: MissingLeg? }

// If the job fits nowhere, there's an obstacle for each route that was tried.
data ProposalReply { proposal: Proposal?, obstacles: List<ObstacleView> = [] }
ProposalReply is Json { writes_null = true }

// With `route`, only that route is tried.
data Scope is http.Query { route: Text? = none }

fn propose(dispatcher: Dispatcher, request: Request, id: Str, scope: Scope) -> ProposalReply {
  (now, accounts) = (Clock.now(), database.members())
  database.read(request, state => {
    job = state.unconfirmed_job(id)
    candidates = find_candidates(state, accounts, dispatcher.caller, scope)
    choice = planner.choose(state.travel, candidates, id, job, now) else {
      obstacles = candidates.map(candidate => {
        Obstacle { reason, missing_leg } = obstacle.find(state.travel, candidate, id, job, now)
        ObstacleView { route: candidate.id, reason, message: reason.message, missing_leg }
      })

      return ProposalReply { proposal: none, obstacles }
    }

    Placement { pickup_index, delivery_index, added_cost } = choice.placement
    route_id = candidates[choice.candidate].id
    ProposalReply {
      proposal: Proposal { route: route_id, pickup_index, delivery_index, added_cost },
    }
  })
}

fn find_candidates(
  state: State,
  accounts: Members,
  caller: SignedIn<Text>,
  scope: Scope,
) -> List<Candidate> {
  ids: List<Text> = if scope.route is some(only) {
    [only]
  } else {
    state.routes.all_with_key(it => it.is_closed, false).keys()
  }

  ids.map(id => {
    (courier, route) = access.find_route(state, caller, id)
    Candidate { id, route, has_courier: access.can_drive(accounts, courier) }
  })
}

// The route is checked again in the change that saves it, and changes take turns. So of two
// dispatchers who want the same room, the second finds it gone.
fn confirm(dispatcher: Dispatcher, request: Request, id: Str, proposal: Proposal) -> Response {
  Proposal { route: route_id, pickup_index, delivery_index, added_cost } = proposal
  placement = Placement { pickup_index, delivery_index, added_cost }
  database.write(request, dispatcher.caller, (state, tx) => {
    job = state.unconfirmed_job(id)
    var (courier, route) = access.find_route(state, dispatcher.caller, route_id)
    if not access.can_drive(tx.members, courier) {
      fail error.conflict("This route's courier has been disabled.", code: "no_courier")
    }

    route.confirm(state.travel, id, job, placement, tx.now) catch why {
      fail refusals.to_error(why)
    }

    state.routes.put(route_id, Private(courier, route))
    state.orders.put(id, Order { job, route: route_id })
    http.json_of(200, route_view.of(route_id, courier, route, state.travel, tx.now))
  })
}
