// Proves that a courier learns nothing of other couriers' routes by asking for a route or reporting
// on one. Nothing calls this code. A proof can't follow the list of routes, so main.tests tests it.
part of reports

type Outcome = replied(RouteView) | refused(error.Error)

// With no report, it's a request to see the route.
fn outcome_of(
  take state: State,
  caller: SignedIn<Text>,
  id: Str,
  report: (Report, Milestone)?,
  now: Moment,
) -> Outcome {
  if report is some((stop, milestone)) {
    // allow(lost-edit): only the reply is compared.
    :replied(answer_report(edit state, caller, id, stop, milestone, now) catch why {
      return :refused(why)
    })
  } else {
    :replied(routes.find_view(state, caller, id, now) catch why { return :refused(why) })
  }
}

// Adding, changing or removing someone else's route changes neither a reply nor a refusal.
pub fn other_routes_change_no_reply(
  edit state: State,
  caller: SignedIn<Text>,
  asked_id: Str,
  report: (Report, Milestone)?,
  now: Moment,
  other_id: Str,
  take other: Private<Route>?,
) -> ProofOnly<Bool> fails nothing {
  claim result

  is_theirs = state.routes.get(other_id)?.owner == caller.id or other?.owner == caller.id
  if caller.role != Role.courier.rank or is_theirs { return proof_only(true) }

  before = outcome_of(copy state, caller, asked_id, report, now)
  if other is some(row) { state.routes.put(other_id, row) } else { state.routes.remove(other_id) }
  after = outcome_of(copy state, caller, asked_id, report, now)
  proof_only(identical(before, after))
}
