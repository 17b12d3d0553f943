// A courier's reports: setting off for a stop, and finishing it.
part courier_privacy

import error
import json { Json }
import server/http { Request, Response, SignedIn }
import server/private_rows { Private }
import server/rules
import server/verbs { Verbs }
import /src/access { Role }
import /src/job { StopKind }
import /src/promises
import /src/route { Route }
import /src/state { database, State }
import ./refusals
import ./route_view { RouteView }
import ./routes { Id }

pub fn add_routes(edit router: http.Router<Text>) {
  router.write("POST /routes/:id/set-off", set_off)
  router.write("POST /routes/:id/finish", finish_stop)
}

// A stop is named by its job, since its index may have changed since the courier last looked.
data Report is Json { job: Id, kind: StopKind }

// What the courier reports of that stop.
type Milestone = set_off | finished

// How many of the route's stops have got this far.
spec fn Milestone.stops_reached(self, route: Route, now: Moment) -> Int {
  if self is :finished { route.finished_at.size } else { route.fixed_count(now) }
}

fn set_off(caller: SignedIn<Text>, request: Request, id: Str, report: Report) -> Response {
  take_report(caller, request, id, report, :set_off)
}

fn finish_stop(caller: SignedIn<Text>, request: Request, id: Str, report: Report) -> Response {
  take_report(caller, request, id, report, :finished)
}

// A report is safe to repeat without an idempotency key. Honoring one would store the reply, which
// is the whole route, once for each key that a courier cares to send.
fn take_report(
  caller: SignedIn<Text>,
  request: Request,
  id: Str,
  report: Report,
  milestone: Milestone,
) -> Response {
  database.write(request, rules.caller(caller).ignore_idempotency_key(), (state, tx) => {
    http.json_of(200, answer_report(edit state, caller, id, report, milestone, tx.now))
  })
}

// This is apart from its handler so that courier_privacy.stet can prove things of the reply.
fn answer_report(
  edit state: State,
  caller: SignedIn<Text>,
  id: Str,
  report: Report,
  milestone: Milestone,
  now: Moment,
) -> RouteView {
  route = save_report(edit state, caller, id, report, milestone, now)
  route_view.of(id, caller.id, route, state.travel, now)
}

fn save_report(
  edit state: State,
  caller: SignedIn<Text>,
  id: Str,
  report: Report,
  milestone: Milestone,
  now: Moment,
) -> Route {
  // Only its courier reports on a route. It stays theirs, and no other route changes.
  claim if succeeds {
    (old state).routes.row(id)?.owner == caller.id and state.routes.row(id)?.owner == caller.id
  }

  claim state.routes.differs_only_at((old state).routes, id)

  // What's saved has the reported stop among its finished ones, or at least its fixed ones.
  claim if succeeds {
    promises.saved_route(state, id) is some(route)
      and route.has_stop(report.job, report.kind, 0, milestone.stops_reached(route, now))
  }

  // Setting off finishes no stop.
  claim if milestone is :set_off and promises.saved_route(old state, id) is some(was) {
    promises.saved_route(state, id)?.finished_at == was.finished_at
  }

  // Its courier may always report the next stop, once the route has started.
  claim if (old state).routes.row(id)?.owner == caller.id
      and promises.saved_route(old state, id) is some(was)
      and was.has_stop(report.job, report.kind, was.finished_at.size, was.finished_at.size + 1)
      and now >= was.shift.starts_at {
    succeeds
  }

  // A repeat changes nothing.
  claim if promises.saved_route(old state, id) is some(was)
      and was.has_stop(report.job, report.kind, 0, milestone.stops_reached(was, now)) {
    promises.saved_route(state, id) == was
  }

  claim promises.keeps_stops_and_times(old state, state, now)

  var route = access.find_own_route(state, caller, id)
  prove promises.saved_route(state, id) == route
  {
    match milestone {
      :set_off => route.set_off(report.job, report.kind, now)
      :finished => route.finish(state.travel, report.job, report.kind, now)
    }
  } catch why {
    fail refusals.to_error(why)
  }

  state.routes.put(id, Private(caller.id, route))
  prove promises.saved_route(state, id) == route
  route
}
