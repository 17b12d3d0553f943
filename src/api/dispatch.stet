// Proposing where a job goes, and confirming it.
import error
import json { Json }
import server/http { Request, Response, SignedIn }
import server/members { Members }
import server/private_rows { Private }
import server/verbs { Verbs }
import /src/access { Dispatcher, Role }
import /src/job { Job }
import /src/obstacle { Obstacle, Reason }
import /src/planner { Candidate }
import /src/promises
import /src/route { Placement, Route }
import /src/state { database, Order, State }
import /src/timetable
import /src/travel { MissingLeg }
import ./refusals
import ./route_view

pub fn add_routes(edit router: http.Router<Text>) {
  router.read("GET /jobs/:id/proposal", propose)
  router.write("POST /jobs/:id/confirm", confirm)
}

// A proposal isn't stored and holds no room. The dispatcher sends it back to confirm it.
pub data Proposal is Json { route: Text, pickup_index: Int, delivery_index: Int, added_cost: Int }

pub fn Proposal.placement(self) -> Placement {
  Placement {
    pickup_index: @pickup_index,
    delivery_index: @delivery_index,
    added_cost: @added_cost,
  }
}

pub data ObstacleView { route: Text, reason: Reason, message: Text, missing_leg: MissingLeg? }

// If the job fits nowhere, there's an obstacle for each route that was tried.
pub data ProposalReply { proposal: Proposal?, obstacles: List<ObstacleView> = [] }
ProposalReply is Json { writes_null = true }

// With `route`, only that route is tried.
pub data RouteChoice is http.Query { route: Text? = none }

// The routes to try: just `route`, or else every open one but `left_out`.
pub data Scope { route: Text?, left_out: Text? = none }

// What a saved route proposes for a job. It has no offer if it's closed, or its courier is
// overdue or can't drive.
pub spec fn offer_of(
  state: State,
  accounts: Members,
  route_id: Str,
  id: Str,
  job: Job,
  now: Moment,
) -> Placement? {
  if not access.can_drive(accounts, (try state.routes.row(route_id)).owner) { return none }
  (try promises.saved_route(state, route_id)).propose(state.travel, id, job, now)
}

fn propose(
  dispatcher: Dispatcher,
  request: Request,
  id: Str,
  choice: RouteChoice,
) -> ProposalReply {
  (now, accounts) = (Clock.now(), database.members())
  scope = Scope { route: choice.route }
  database.read(request, state => {
    answer(state, accounts, dispatcher.caller, id, state.unconfirmed_job(id), scope, now)
  })
}

spec fn Scope.covers(self, route_id: Str) -> Bool {
  if @route is none { @left_out != route_id } else { @route == route_id }
}

pub fn answer(
  state: State,
  accounts: Members,
  caller: SignedIn<Text>,
  id: Str,
  job: Job,
  scope: Scope,
  now: Moment,
) -> ProposalReply {
  // A dispatcher gets an answer, unless they name a route that doesn't exist.
  claim if caller.role >= Role.dispatcher.rank {
    fails == (scope.route is some(only) and state.routes.row(only) is none)
  }

  // The proposal is its route's own, so confirming it at once succeeds.
  claim if succeeds and result.proposal is some(best) {
    scope.covers(best.route)
      and offer_of(state, accounts, best.route, id, job, now) == Placement {
        pickup_index: best.pickup_index,
        delivery_index: best.delivery_index,
        added_cost: best.added_cost,
      }
  }

  // No job is proposed for a courier who is overdue.
  claim if succeeds and result.proposal is some(best) {
    promises.saved_route(state, best.route) is some(route)
      and not timetable.is_overdue(route, state.travel, now)
  }

  // No saved route has a cheaper offer. A tie goes to the lowest id, which was opened first.
  claim every route_id: Text {
    if succeeds
        and scope.covers(route_id)
        and offer_of(state, accounts, route_id, id, job, now) is some(offer) {
      result.proposal is some(best)
        and (best.added_cost < offer.added_cost
          or (best.added_cost == offer.added_cost and best.route <= route_id))
    }
  }

  candidates = find_candidates(state, accounts, caller, scope)
  choice = planner.choose(state.travel, candidates, id, job, now) else {
    obstacles = candidates.map(candidate => {
      Obstacle { reason, missing_leg } = obstacle.find(state.travel, candidate, id, job, now)
      ObstacleView { route: candidate.id, reason, message: reason.message, missing_leg }
    })

    return ProposalReply { proposal: none, obstacles }
  }

  Placement { pickup_index, delivery_index, added_cost } = choice.placement
  route_id = candidates[choice.candidate].id
  ProposalReply { proposal: Proposal { route: route_id, pickup_index, delivery_index, added_cost } }
}

fn find_candidates(
  state: State,
  accounts: Members,
  caller: SignedIn<Text>,
  scope: Scope,
) -> List<Candidate> {
  claim if caller.role >= Role.dispatcher.rank {
    fails == (scope.route is some(only) and state.routes.row(only) is none)
  }

  // Each is a saved route, and they're in the order of their ids.
  claim if succeeds {
    every candidate in result {
      scope.covers(candidate.id)
        and promises.saved_route(state, candidate.id) == candidate.route
        and state.routes.row(candidate.id) is some(stored)
        and candidate.has_courier == access.can_drive(accounts, stored.owner)
    }
  }

  claim if succeeds {
    every i in 0..result.size {
      every j in i..result.size { result[i].id <= result[j].id }
    }
  }

  // No open route is left out.
  claim every id: Text {
    if succeeds and scope.covers(id) and promises.saved_route(state, id)?.is_closed == false {
      any candidate in result { candidate.id == id }
    }
  }

  ids: List<Text> = if scope.route is some(only) {
    [only]
  } else {
    state.routes.all_with_key(it => it.is_closed, false).keys().filter(id => scope.left_out != id)
  }

  prove every id: Text {
    if scope.covers(id) and promises.saved_route(state, id)?.is_closed == false { ids.has(id) }
  }

  ids.map(id => {
    (courier, route) = access.find_route(state, caller, id)
    Candidate { id, route, has_courier: access.can_drive(accounts, courier) }
  })
}

// The route is checked again in the change that saves it, and changes take turns. So of two
// dispatchers who want the same room, the second finds it gone.
fn confirm(dispatcher: Dispatcher, request: Request, id: Str, proposal: Proposal) -> Response {
  (route_id, placement) = (proposal.route, proposal.placement())
  database.write(request, dispatcher.caller, (state, tx) => {
    (courier, route) =
      book(edit state, tx.members, dispatcher.caller, id, route_id, placement, tx.now)
    http.json_of(200, route_view.of(route_id, courier, route, state.travel, tx.now))
  })
}

// Puts the job on the route. Returns its courier, and the route as it's saved.
pub fn book(
  edit state: State,
  accounts: Members,
  caller: SignedIn<Text>,
  id: Str,
  route_id: Str,
  placement: Placement,
  now: Moment,
) -> (Text, Route) {
  // A dispatcher's confirmation is accepted exactly when the route would still propose it.
  claim if caller.role >= Role.dispatcher.rank {
    succeeds
      == ((old state).orders.row(id) is some(order)
        and order.route is none
        and offer_of(old state, accounts, route_id, id, order.job, now) == placement)
  }

  claim if succeeds {
    promises.saved_route(state, route_id) == result.1 and state.orders.row(id)?.route == route_id
  }

  // The job is otherwise as it was, and so is every other route.
  claim state.orders.row(id)?.job == (old state).orders.row(id)?.job
  claim state.routes.differs_only_at((old state).routes, route_id)

  claim if promises.jobs_match_routes(old state) { promises.jobs_match_routes(state) }
  claim if promises.capacities_match(old state) { promises.capacities_match(state) }
  claim promises.keeps_stops_and_times(old state, state, now)

  job = state.unconfirmed_job(id)
  var (courier, route) = access.find_route(state, caller, route_id)
  if not access.can_drive(accounts, courier) {
    fail error.conflict("This route's courier has been disabled.", code: "no_courier")
  }

  prove promises.saved_route(state, route_id) == route
  route.confirm(state.travel, id, job, placement, now) catch why { fail refusals.to_error(why) }
  state.routes.put(route_id, Private(courier, route))
  state.orders.put(id, Order { job, route: route_id })
  prove promises.saved_route(state, route_id) == route
  (courier, route)
}
