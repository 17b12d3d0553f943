// Runs a random day on the server and on a plain model of NOTES.md, and compares them after each
// step. The model shares no code with the server, so it also checks the handlers and the JSON.
//
// The model counts whole minutes from 09:00. Each request really comes a moment after its minute,
// so the server is given deadlines that are 30 seconds later than the model's. That moment grows
// through the day, so what the model counts as 30 minutes is always a little more.
import json { Json }
import random
import server/scenarios { TestClient, power_loss, start, wait }
import ./scenes {
  Driver, add_user, conflict, job_body, leg_body, legs_body, moment_at, report, set_off, signed_in,
  swap_vehicle, with_server,
}

const places = 4
const nine_o_clock = Moment.from_seconds(1_803_891_600)

data Road { minutes: Int, cost: Int }
type Roads = Map<(Int, Int), Road>

// `load` is negative at a delivery.
data Stop { job: Text, place: Int, load: Int, opens: Int, closes: Int, service: Int }

fn Stop.kind(self) -> Text {
  if @load > 0 { "pickup" } else { "delivery" }
}

data Offer is Json { route: Text, pickup_index: Int, delivery_index: Int, added_cost: Int }

data Move is Json {
  route: Text,
  pickup_index: Int,
  delivery_index: Int,
  added_cost: Int,
  from_route: Text,
  saved_cost: Int,
}

data Refused { code: Text }

// It can't leave for the first stop that isn't `done` before `not_before`. `left_at` is when it did
// leave, if that was early or the road has changed since. `name` is its courier's.
data Van {
  name: Text,
  driver: Driver,
  vehicle: Text,
  capacity: Int,
  starts: Int,
  ends: Int,
  not_before: Int = 0,
  left_at: Int? = none,
  stops: List<Stop> = [],
  done: Int = 0,
  reported_at: List<Int> = [],
  is_disabled: Bool = false,
}

fn Van.loads(self) -> List<Int> {
  List.filled_by(@stops.size, index => @stops[..index + 1].sum(stop => stop.load))
}

fn Van.on_board(self) -> Int { @stops[..@done].sum(stop => stop.load) }

fn Van.place(self) -> Int {
  if @done == 0 { 0 } else { @stops[@done - 1].place }
}

// It's none if no stop is left, or the road is missing.
fn Van.sets_off(self, roads: Roads) -> Int? {
  next = try @stops.get(@done)
  road = try roads.get((@place(), next.place))
  @left_at else [@starts, @not_before, next.opens - road.minutes].max()
}

fn Van.is_heading(self, roads: Roads, now: Int) -> Bool {
  @sets_off(roads) is some(at) and at <= now
}

fn Van.take_new_next_stop(edit self, now: Int) {
  @not_before = now
  @left_at = none
}

// Call this before the road from `from` to `to` changes.
fn Van.note_road_change(edit self, roads: Roads, from: Int, to: Int, now: Int) {
  if from != @place() or to != @stops.get(@done)?.place { return }
  if @is_heading(roads, now) { @left_at = @sets_off(roads) } else { @not_before = now }
}

// Returns when each unfinished stop begins and what they cost, or none if a road is missing.
fn Van.drive(self, roads: Roads, now: Int) -> (List<Int>, Int)? {
  if @done == @stops.size { return ([], 0) }
  var place = @place(), clock = try @sets_off(roads), cost = 0, begins = List<Int>()
  for stop in @stops[@done..] {
    road = try roads.get((place, stop.place))
    clock = max(max(clock + road.minutes, stop.opens) + stop.service, now)
    begins.push(clock - stop.service)
    cost += road.cost
    place = stop.place
  }

  (begins, cost)
}

fn Van.fixed(self, roads: Roads, now: Int) -> Int {
  if @is_heading(roads, now) { @done + 1 } else { @done }
}

fn Van.with_job(self, job: (Stop, Stop), pickup_index: Int, delivery_index: Int, now: Int) -> Van {
  var van = copy self
  if pickup_index == @done { van.take_new_next_stop(now) }
  van.stops.insert(pickup_index, job.0)
  van.stops.insert(delivery_index, job.1)
  van
}

// Why it takes no job at all, if that's down to its courier.
fn Van.courier_trouble(self, roads: Roads, now: Int) -> Text? {
  if @is_disabled { return "no_courier" }
  if not @is_heading(roads, now) { return none }
  next = @stops[@done]
  arrives = (try @sets_off(roads)) + (try roads.get((@place(), next.place))).minutes
  if now - (max(arrives, next.opens) + next.service) >= 30 { "courier_overdue" } else { none }
}

fn Van.offer(self, roads: Roads, job: (Stop, Stop), now: Int) -> Offer? {
  if @courier_trouble(roads, now) is not none { return none }
  (_, old_cost) = @drive(roads, now) else panic("no road is removed")
  var offers = List<Offer>()
  for pickup_index in @fixed(roads, now)..=@stops.size {
    for delivery_index in pickup_index + 1..=@stops.size + 1 {
      van = @with_job(job, pickup_index, delivery_index, now)
      (begins, cost) = van.drive(roads, now) else continue
      var is_feasible = van.can_go_on_with(@capacity)
      for index in @fixed(roads, now)..van.stops.size {
        (stop, at) = (van.stops[index], begins[index - @done])
        if at > stop.closes or at + stop.service > @ends { is_feasible = false }
      }

      added_cost = cost - old_cost
      if is_feasible {
        offers.push(Offer { route: @driver.route, pickup_index, delivery_index, added_cost })
      }
    }
  }

  offers.min_by(offer => offer.added_cost)
}

// Returns the van without the job, and how much less its driving costs.
fn Van.without(self, roads: Roads, job: Str, now: Int) -> (Van, Int) {
  pickup_index = @stops.find_where(stop => stop.job == job) else panic("it has the job")
  if pickup_index < @fixed(roads, now) { fail Refused { code: "under_way" } }
  var van = copy self
  if pickup_index == @done { van.take_new_next_stop(now) }
  van.stops.retain(stop => stop.job != job)

  (old_begins, old_cost) = @drive(roads, now) else panic("no road is removed")
  (begins, cost) = van.drive(roads, now) else fail Refused { code: "missing_leg" }
  old_end = old_begins[old_begins.size - 1] + @stops[@stops.size - 1].service
  for ahead, stop in van.stops[@done..] {
    was_due = old_begins[(@stops.find(stop) else panic("no stop is new")) - @done]
    (due, end) = (begins[ahead], begins[ahead] + stop.service)
    ends_later = ahead == begins.size - 1 and end > @ends and end > old_end
    if (due > stop.closes and due > was_due) or ends_later {
      fail Refused { code: "breaks_promise" }
    }
  }

  (van, old_cost - cost)
}

fn Van.compare(self, root: TestClient, roads: Roads, now: Int) {
  shown = root.get("/routes/{@driver.route}")
  expect shown.text_at("vehicle") == @vehicle
  expect shown.int_at("capacity") == @capacity and shown.int_at("stops.size") == @stops.size
  if @sets_off(roads) is some(sets_off) {
    expect (moment_at(shown, "sets_off_at") - nine_o_clock) / 1m == sets_off
  } else {
    expect not shown.contains("sets_off_at")
  }

  (begins, _) = @drive(roads, now) else panic("no road is removed")
  finishes = @reported_at + List.filled_by(begins.size, n => begins[n] + @stops[@done + n].service)
  expect shown.json_at("overruns") == "{finishes.last() is some(end) and end > @ends}"
  for index, stop in @stops {
    at = "stops.{index}"
    expect (shown.text_at("{at}.job"), shown.text_at("{at}.kind")) == (stop.job, stop.kind())
    expect shown.int_at("{at}.load_after") == @loads()[index]
    if index < @done {
      expect shown.text_at("{at}.status") == "finished"
      expect shown.json_at("{at}.is_late") == "{finishes[index] > stop.closes + stop.service}"
    } else {
      status = if index < @fixed(roads, now) { "heading" } else { "planned" }
      expect shown.text_at("{at}.status") == status
      begins_at = moment_at(shown, "{at}.expected.begins_at")
      expect (begins_at - nine_o_clock) / 1m == begins[index - @done]
      expect shown.json_at("{at}.expected.is_late") == "{begins[index - @done] > stop.closes}"
    }
  }
}

fn minute(count: Int) -> Moment { nine_o_clock + count * 1m }

// `proposed` and `moves` have the jobs that got a proposal, which may have gone stale since. A job
// stays in `booked` once it's withdrawn.
type Day {
  root: TestClient,
  rng: random.Rng,
  now: Int = 0,
  roads: Roads = Map(),
  vans: List<Van> = [],
  proposed: List<((Stop, Stop), Offer)> = [],
  moves: List<((Stop, Stop), Move)> = [],
  booked: List<(Stop, Stop)> = [],
}

fn Day.set_road(edit self, from: Int, to: Int, slowest: Int = 5) {
  if from == to {
    @roads[(from, to)] = Road { minutes: 0, cost: 0 }
    return
  }

  road = Road { minutes: @rng.below(slowest + 1), cost: @rng.below(4) }
  for edit van in @vans { van.note_road_change(@roads, from, to, @now) }
  @roads[(from, to)] = road
  leg = leg_body("{from}", "{to}", 60 * road.minutes, road.cost)
  expect @root.post("/legs", legs_body([leg])).status() == 204
}

fn Day.open_route(edit self, name: Str) {
  (capacity, starts, ends) = (3 + @rng.below(3), @rng.below(10), 40 + @rng.below(80))
  courier = add_user(@root, name, "courier")
  _ = @root.put("/vehicles/{name}", json.object().put("capacity", capacity).finish())
  body = json.object()
    .put("vehicle", name)
    .put("courier", courier.id)
    .put("start_location", "0")
    .put("starts_at", minute(starts))
    .put("ends_at", minute(ends) + 30s)
    .finish()
  route = @root.post("/routes", body).text_at("id")
  driver = Driver { id: courier.id, client: courier.client, route }
  @vans.push(Van { name, driver, vehicle: name, capacity, starts, ends })
}

// Returns the stop, whose job has no id yet, and its JSON.
fn Day.random_stop(edit self, load: Int, earliest: Int) -> (Stop, Text) {
  (place, opens, service) = (@rng.below(places), earliest + @rng.below(8), @rng.below(3))
  closes = earliest + 8 + @rng.below(25)
  body = json.object()
    .put("location", "{place}")
    .put("opens", minute(opens))
    .put("closes", minute(closes) + 30s)
    .put("service_seconds", 60 * service)
    .finish()
  (Stop { job: "", place, load, opens, closes, service }, body)
}

fn Day.propose(edit self) {
  load = 1 + @rng.below(3)
  is_booked_ahead = @rng.below(4) == 0
  earliest = if is_booked_ahead { @now + @rng.below(25) } else { @now }
  (pickup, pickup_body) = @random_stop(load, earliest)
  (delivery, delivery_body) = @random_stop(-load, earliest)
  id = @root.post("/jobs", job_body(load, pickup_body, delivery_body)).text_at("id")
  @ask_for_proposal((Stop { ..pickup, job: id }, Stop { ..delivery, job: id }))
}

fn Day.ask_for_proposal(edit self, job: (Stop, Stop)) {
  offers = @vans.filter_map(van => van.offer(@roads, job, @now))
  reply = @root.get("/jobs/{job.0.job}/proposal")
  if offers.min_by(offer => offer.added_cost) is some(best) {
    expect reply.json_at("proposal") == json.encode(best)
    @proposed.push((job, best))
  } else {
    expect reply.json_at("proposal") == "null" and reply.int_at("obstacles.size") == @vans.size
    for index, van in @vans {
      reason = reply.text_at("obstacles.{index}.reason")
      if van.courier_trouble(@roads, @now) is some(trouble) {
        expect reason == trouble
      } else {
        expect reason != "no_courier" and reason != "courier_overdue"
      }
    }
  }
}

fn Day.confirm(edit self) {
  (job, offer) = @proposed.pop() else return
  index = @vans.find_where(van => van.driver.route == offer.route) else panic("a van offered it")
  is_fresh = @vans[index].offer(@roads, job, @now) == offer
  reply = @root.post("/jobs/{job.0.job}/confirm", json.encode(offer))
  if is_fresh {
    expect reply.status() == 200
    @vans[index] = @vans[index].with_job(job, offer.pickup_index, offer.delivery_index, @now)
    @booked.push(job)
  } else {
    expect conflict(reply) == (@vans[index].courier_trouble(@roads, @now) else "stale_proposal")
  }
}

fn Day.find_holder(self, job: Str) -> Size {
  @vans.find_where(van => van.stops.any(stop => stop.job == job))
    else fail Refused { code: "not_confirmed" }
}

// One of the last few jobs to be confirmed. The road that skips its pickup may first be jammed.
fn Day.pick_booked_job(edit self) -> (Stop, Stop)? {
  job = copy try @rng.choice(@booked.last_items(3))
  van = copy @vans[@find_holder(job.0.job) catch _ { return job }]
  index = van.stops.find(job.0) else panic("it has the job")
  if van.stops[index..].first_where(stop => stop.job != job.0.job) is some(next)
      and @rng.below(3) == 0 {
    @set_road(if index == 0 { 0 } else { van.stops[index - 1].place }, next.place, slowest: 40)
  }

  job
}

fn Day.withdraw(edit self) {
  job = @pick_booked_job() else return
  reply = @root.post("/jobs/{job.0.job}/withdraw", "")
  {
    holder = @find_holder(job.0.job)
    @vans[holder] = @vans[holder].without(@roads, job.0.job, @now).0
    expect reply.text_at("id") == @vans[holder].driver.route
    @ask_for_proposal(job)
  } catch why {
    expect conflict(reply) == why.code
  }
}

fn Day.best_move(self, job: (Stop, Stop), targets: [Van]) -> Move? {
  holder = @vans[@find_holder(job.0.job)]
  (from_route, saved_cost) = (holder.driver.route, holder.without(@roads, job.0.job, @now).1)
  offers =
    targets.filter_map(van => van.offer(@roads, job, @now)).filter(it => it.route != from_route)
  Offer { route, pickup_index, delivery_index, added_cost } = try offers.min_by(it => it.added_cost)
  Move { route, pickup_index, delivery_index, added_cost, from_route, saved_cost }
}

fn Day.propose_move(edit self) {
  job = @pick_booked_job() else return
  reply = @root.get("/jobs/{job.0.job}/move")
  best = @best_move(job, @vans) catch why {
    expect conflict(reply) == why.code
    return
  }

  if best is some(move) {
    expect reply.json_at("proposal") == json.encode(move)
    @moves.push((job, move))
  } else {
    expect reply.json_at("proposal") == "null" and reply.int_at("obstacles.size") == @vans.size - 1
  }
}

fn Day.confirm_move(edit self) {
  (job, move) = @moves.pop() else return
  reply = @root.post("/jobs/{job.0.job}/move", json.encode(move))
  from = @vans.find_where(van => van.driver.route == move.from_route) else panic("a van had it")
  to = @vans.find_where(van => van.driver.route == move.route) else panic("a van offered it")
  {
    if not @vans[from].stops.has(job.0) { fail Refused { code: "stale_proposal" } }
    if @best_move(job, @vans[to..to + 1]) != move {
      fail Refused { code: @vans[to].courier_trouble(@roads, @now) else "stale_proposal" }
    }

    @vans[from] = @vans[from].without(@roads, job.0.job, @now).0
    @vans[to] = @vans[to].with_job(job, move.pickup_index, move.delivery_index, @now)
    expect reply.text_at("id") == move.route
  } catch why {
    expect conflict(reply) == why.code
  }
}

// Reports the stop at `index`, which may be a repeat or out of order.
fn Van.report_stop(edit self, index: Int, now: Int) {
  stop = @stops.get(index) else return
  if @is_disabled { return }
  is_next = index == @done and now >= @starts
  status = report(@driver.client, @driver.route, stop.job, stop.kind()).status()
  expect status == if is_next or index < @done { 200 } else { 409 }
  if is_next {
    @done += 1
    @reported_at.push(now)
    @take_new_next_stop(now)
  }
}

// Sets off for the stop at `index`, which may be a repeat or out of order.
fn Van.leave_for(edit self, roads: Roads, index: Int, now: Int) {
  stop = @stops.get(index) else return
  if @is_disabled { return }
  is_next = index == @done and now >= @starts
  status = set_off(@driver.client, @driver.route, stop.job, stop.kind()).status()
  expect status == if is_next or index < @done { 200 } else { 409 }
  if is_next and not @is_heading(roads, now) { @left_at = now }
}

fn Van.can_go_on_with(self, capacity: Int) -> Bool {
  @on_board() <= capacity and @loads()[@done..].all(load => load <= capacity)
}

fn Van.resize(edit self, root: TestClient, capacity: Int) {
  fits = @can_go_on_with(capacity)
  status =
    root.put("/vehicles/{@vehicle}", json.object().put("capacity", capacity).finish()).status()
  expect status == if fits { 200 } else { 409 }
  if fits { @capacity = capacity }
}

// A vehicle that's free first gets a new capacity, which mustn't reach a route that it has left.
fn Day.swap(edit self, index: Int) {
  vehicle = ["mo", "abe", "zed", "spare", "bike", "truck"][@rng.below(6)]
  route = copy @vans[index].driver.route
  if @vans.find_where(van => van.vehicle == vehicle) is some(holder) {
    reply = swap_vehicle(@root, route, vehicle)
    expect if holder == index { reply.status() == 200 } else { conflict(reply) == "vehicle_busy" }
    return
  }

  capacity = 1 + @rng.below(6)
  expect @root.put("/vehicles/{vehicle}", json.object().put("capacity", capacity).finish()).status()
    == 200
  reply = swap_vehicle(@root, route, vehicle)
  if @vans[index].can_go_on_with(capacity) {
    expect reply.status() == 200
    @vans[index] = Van { ..@vans[index], vehicle, capacity }
  } else {
    expect conflict(reply) == "overloaded"
  }
}

fn Van.disable_or_enable(edit self, root: TestClient) {
  @is_disabled = not @is_disabled
  step = if @is_disabled { "disable" } else { "enable" }
  expect root.post("/users/{@driver.id}/{step}", "").status() == 204
  if not @is_disabled { @driver.client = signed_in(@name) }
}

fn Day.pass_time(edit self, minutes: Int) {
  @now += minutes
  wait(minute(@now) + 1s + @now * 50ms - Clock.now())
}

fn Day.step(edit self) {
  van = @rng.below(@vans.size)
  match @rng.below(42) {
    0..=6 => {
      @propose()
      if @rng.below(3) > 0 { @confirm() }
    }
    7..=9 => @confirm()
    10..=15 => @vans[van].report_stop(@vans[van].done, @now)
    16 => @vans[van].report_stop(@rng.below(6), @now)
    17 => @vans[van].resize(@root, 2 + @rng.below(4))
    18 => @vans[van].disable_or_enable(@root)
    19 => @set_road(@rng.below(places), @rng.below(places))
    20 | 21 => if @vans[van].stops.get(@vans[van].done)?.place is some(next) {
      @set_road(@vans[van].place(), next)
    }
    22 => @vans[van].leave_for(@roads, @vans[van].done, @now)
    23 => @vans[van].leave_for(@roads, @rng.below(4), @now)
    24..=27 => @withdraw()
    28..=32 => {
      @propose_move()
      if @rng.below(3) > 0 { @confirm_move() }
    }
    33 => @confirm_move()
    34..=36 => @swap(van)
    kind => {
      if kind == 37 {
        power_loss()
        start([])
      }

      @pass_time(1 + @rng.below(5))
    }
  }
}

test "over a random day, the server agrees with a plain model" (seed: u32) with scenarios {
  set_time_limit(5m)
  with_server(() => {
    var day = Day { root: signed_in("root"), rng: random.new(seed) }
    for from in 0..places {
      for to in 0..places {
        if from == to or day.rng.below(8) > 0 { day.set_road(from, to) }
      }
    }

    for name in ["mo", "abe", "zed"] { day.open_route(name) }
    for step in 0..110 {
      // Nobody reports for a while, which leaves some couriers overdue and others nearly so.
      if step == 80 { day.pass_time(20 + day.rng.below(15)) }
      day.step()
      for van in day.vans { van.compare(day.root, day.roads, day.now) }
    }
  })
}
