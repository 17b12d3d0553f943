// These tests break each rule on purpose. The handlers never do, so nothing else would notice if a
// rule were weakened.

import server/members
import ./samples

// The route starts then, and so each edit is made then, unless a test says otherwise.
const starts = 100

// Returns the name of the rule that refuses this edit, if one does.
fn broken_in(take tx: Tx, before: State, make_edit: fn(edit State)) -> Text? {
  var after = copy before
  make_edit(edit after)
  saved_state.run_rules(before, after, edit tx)
  tx.broken_rule.map(broken => "{broken.text()}")
}

fn broken_for(user: Str, before: State, role: Role, make_edit: fn(edit State)) -> Text? {
  broken_in(saved_state.fake_tx(user, samples.at(starts), role.rank), before, make_edit)
}

fn broken_rule(before: State, role: Role, make_edit: fn(edit State)) -> Text? {
  broken_for("cat", before, role, make_edit)
}

test "an admin isn't disabled after their own change" {
  var setup = saved_state.fake_tx("", samples.at(starts))
  ids = ["ann", "abe"].map(
    name => members.add_account(edit setup, name, members.no_password(), database).id
  )
  var tx = saved_state.fake_tx(ids[0], samples.at(starts), Role.admin.rank)
  tx.members = setup.members
  disabled = each(0, 1)
  members.disable(edit tx, ids[disabled], members.allowed_by_app(), database)
  expect broken_in(tx, State {}, _ => {})
    == if disabled == 0 { some("an admin isn't disabled after their own change") } else { none }
}

test "only a manager sets up vehicles" {
  van = Vehicle { capacity: 5 }
  expect broken_rule(State {}, :manager, state => state.vehicles.put("van", van)) is none
  expect broken_rule(State {}, :dispatcher, state => state.vehicles.put("van", van))
    == "only a manager sets up vehicles"
}

test "only a manager supplies legs" {
  leg = travel.Leg { seconds: 1, cost: 1 }
  expect broken_rule(State {}, :manager, state => state.travel.set_leg("a", "b", leg)) is none
  expect broken_rule(State {}, :dispatcher, state => state.travel.set_leg("a", "b", leg))
    == "only a manager supplies legs"
}

test "only a dispatcher changes jobs" {
  order = Order { job: samples.job_between("1", "2") }
  expect broken_rule(State {}, :dispatcher, state => state.orders.put("j", order)) is none
  expect broken_rule(State {}, :courier, state => state.orders.put("j", order))
    == "only a dispatcher changes jobs"
}

// Cat's route "r", which is under way with the vehicle "van".
fn state_with_route() -> State {
  var state = State { travel: samples.street() }
  state.vehicles.put("van", Vehicle { capacity: 5 })
  state.routes.put("r", Private("cat", samples.empty_route(5, starts)))
  state
}

test "only a dispatcher, or its courier, changes a route" {
  closed = {
    var route = samples.empty_route(5, starts)
    route.close()
    route
  }

  expect broken_rule(
    state_with_route(),
    :courier,
    state => state.routes.put("s", Private("cat", closed)),
  ) == "only a dispatcher, or its courier, changes a route"
  expect broken_rule(
    state_with_route(),
    :dispatcher,
    state => state.routes.put("s", Private("cat", closed)),
  ) is none
}

test "a route is never removed" {
  expect broken_rule(state_with_route(), :admin, state => state.routes.remove("r"))
    == "a route is never removed"
}

test "a route has its vehicle's capacity" {
  rule = "a route has its vehicle's capacity"
  (smaller, larger) = (Vehicle { capacity: 4 }, Private("cat", samples.empty_route(6)))
  expect broken_rule(state_with_route(), :admin, state => state.vehicles.put("van", smaller))
    == rule
  expect broken_rule(state_with_route(), :admin, state => state.routes.put("r", larger)) == rule
}

// Saves a route that has these jobs, which were confirmed in this order before it started.
fn save_jobs(edit state: State, jobs: [(Text, Job)]) {
  var route = samples.empty_route(5, starts)
  for (id, job) in jobs {
    samples.add_job(edit route, id, job)
    state.orders.put(id, Order { job, route: "r" })
  }

  state.routes.put("r", Private("cat", route))
}

const far =
  ("far", Job { load: 1, pickup: samples.visit("5"), delivery: samples.visit("8", 0, starts + 80) })

fn state_with_job() -> State {
  var state = state_with_route()
  save_jobs(edit state, [far])
  state
}

test "a job and its route agree" {
  expect broken_rule(state_with_route(), :dispatcher, state => save_jobs(edit state, [far])) is none
  expect broken_rule(state_with_job(), :dispatcher, state => state.orders.remove("far"))
    == "a confirmed job keeps its load and its windows"
  expect broken_rule(state_with_job(), :dispatcher, state => save_jobs(edit state, []))
    == "a confirmed job keeps its stops, in order"

  stray = Order { job: far.1, route: "r" }
  expect broken_rule(state_with_job(), :dispatcher, state => state.orders.put("stray", stray))
    == "a confirmed job is on its route"
  expect broken_rule(state_with_route(), :dispatcher, state => {
    save_jobs(edit state, [far])
    state.orders.put("far", Order { job: far.1 })
  }) == "a job is picked up and then delivered, on its own route"
}

test "a job and its route both exist" {
  lost = Order { job: far.1, route: "nowhere" }
  expect broken_rule(state_with_route(), :dispatcher, state => state.orders.put("lost", lost))
    == "a confirmed job is on its route"
  expect broken_rule(state_with_route(), :dispatcher, state => {
    save_jobs(edit state, [far])
    state.orders.remove("far")
  }) == "a job is picked up and then delivered, on its own route"
}

test "fixed stops never move" {
  (ahead, behind) = (samples.job_between("1", "2"), samples.job_between("6", "7"))
  expect broken_rule(state_with_job(), :dispatcher, state => save_jobs(edit state, [
    far,
    ("new", behind),
  ])) is none
  expect broken_rule(state_with_job(), :dispatcher, state => save_jobs(edit state, [
    far,
    ("new", ahead),
  ])) == "fixed stops never move"
}

test "a new job breaks no window" {
  var slow = state_with_job()
  slow.travel.set_leg("6", "7", travel.Leg { seconds: 11, cost: 1 })
  new = ("new", samples.job_between("6", "7"))
  expect broken_rule(slow, :dispatcher, state => save_jobs(edit state, [far, new]))
    == "a new job breaks no window"
}

test "an overdue courier gets no job" {
  // Cat should have finished the first stop 50 seconds in.
  (first, second) = (samples.job_between("5", "8"), samples.job_between("6", "7"))
  silence = each(30m, 30m + 1s)
  var before = state_with_route()
  save_jobs(edit before, [("first", first)])
  tx = saved_state.fake_tx("dan", samples.at(starts + 50) + silence, Role.dispatcher.rank)
  jobs: List<(Text, Job)> = [("first", first), ("second", second)]
  expect broken_in(tx, before, state => save_jobs(edit state, jobs))
    == if silence > 30m { some("an overdue courier gets no job") } else { none }
}

test "only its courier finishes a route's stops" {
  var route = samples.empty_route(5, starts)
  samples.add_job(edit route, far.0, far.1)
  route.finish(samples.street(), "far", :pickup, samples.at(starts))
  finished = Private("cat", route)
  expect broken_for("cat", state_with_job(), :courier, state => state.routes.put("r", finished))
    is none
  expect broken_for("dan", state_with_job(), :admin, state => state.routes.put("r", finished))
    == "only its courier finishes a route's stops"
}

// Cat is waiting to leave for the job "later".
fn waiting_state() -> State {
  var state = state_with_route()
  pickup = samples.visit("5", starts + 500)
  save_jobs(edit state, [("later", Job { load: 1, pickup, delivery: samples.visit("8") })])
  state
}

fn cats_route(state: State) -> Route {
  stored = state.routes.get("r") else panic("it was saved")
  stored.read(private_rows.read_as("cat")) else panic("it's Cat's")
}

fn set_off(edit state: State) {
  var route = cats_route(state)
  expect route.set_off("later", :pickup, samples.at(starts)) succeeds
  state.routes.put("r", Private("cat", route))
}

test "only its courier chooses when to set off" {
  expect broken_for("cat", waiting_state(), :courier, set_off) is none
  expect broken_for("dan", waiting_state(), :admin, set_off)
    == "only its courier chooses when to set off"
  expect broken_for("max", waiting_state(), :manager, state => {
    state.travel.set_leg("0", "5", travel.Leg { seconds: 600, cost: 1 })
    state.review_departures(samples.at(starts))
  }) is none
}

test "a courier who has set off never goes back to waiting" {
  var heading = waiting_state()
  set_off(edit heading)
  waiting = Private("cat", cats_route(waiting_state()))
  expect broken_rule(heading, :courier, state => state.routes.put("r", waiting))
    == "fixed stops never move"
}

test "a change that's made for nobody may only review departures" {
  var stale = waiting_state()
  stale.travel.set_leg("0", "5", travel.Leg { seconds: 60, cost: 1 })
  (now, rule) = (samples.at(starts), "only a dispatcher, or its courier, changes a route")
  expect broken_for("", stale, :courier, state => state.review_departures(now)) is none
  expect broken_for("cy", stale, :courier, state => state.review_departures(now)) == rule
  expect broken_for("", stale, :courier, set_off) == rule
  expect broken_for("", stale, :courier, state => {
    state.review_departures(now)
    state.routes.put("r", Private("cy", cats_route(state)))
  }) == rule
}

// Withdraws the route's only job, with no checks.
fn withdraw(edit state: State, id: Str, job: Job) {
  save_jobs(edit state, [])
  state.orders.put(id, Order { job })
}

test "a withdrawal changes the job and its route together, and only a dispatcher makes one" {
  job = (waiting_state().orders.get("later") else panic("it was saved")).job
  heavier = Job { ..job, load: 2 }
  expect broken_rule(waiting_state(), :dispatcher, state => withdraw(edit state, "later", job))
    is none
  expect broken_rule(waiting_state(), :courier, state => withdraw(edit state, "later", job))
    == "only a dispatcher changes jobs"
  expect broken_rule(waiting_state(), :dispatcher, state => withdraw(edit state, "later", heavier))
    == "a confirmed job keeps its load and its windows"
  expect broken_rule(waiting_state(), :dispatcher, state => state.orders.put("later", Order {
    job,
  })) == "a job leaves no stop on its old route"
}

test "a job that's under way is never withdrawn" {
  expect broken_rule(state_with_job(), :dispatcher, state => withdraw(edit state, far.0, far.1))
    == "fixed stops never move"
}

test "a withdrawal makes nothing late, or later" {
  seconds = each(30, 31)
  var before = state_with_route()
  detour = samples.job_between("6", "7")
  save_jobs(edit before, [far, ("detour", detour)])
  before.travel.set_leg("5", "8", travel.Leg { seconds, cost: 3 })
  expect broken_rule(before, :dispatcher, state => {
    save_jobs(edit state, [far])
    state.orders.put("detour", Order { job: detour })
  }) == if seconds > 30 { some("a withdrawal makes nothing late, or later") } else { none }
}

fn swap_to_spare(edit state: State) {
  var route = cats_route(state)
  expect route.swap_vehicle("spare", 5) succeeds
  state.routes.put("r", Private("cat", route))
}

test "only a dispatcher swaps a route's vehicle" {
  var before = state_with_job()
  before.vehicles.put("spare", Vehicle { capacity: 5 })
  expect broken_rule(before, :dispatcher, swap_to_spare) is none
  expect broken_rule(before, :courier, swap_to_spare) == "only a dispatcher swaps a route's vehicle"
}
