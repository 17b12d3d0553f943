// Why the search's shortcuts agree with driving each whole route.
part of insertion

spec fn van_at(location: Str, progress: Progress?) -> Van? {
  Progress { time, load, cost } = try progress
  Van { location, time, load, cost }
}

// The vehicle after the stops before gap i, the pickup, and then the stops before gap j.
spec fn carrying(travel: Travel, outlook: Outlook, pickup: Stop, i: Int, j: Int) -> Van? {
  if not 0 <= i <= j <= outlook.stops.size { return none }
  before = drive(travel, outlook.capacity, setting_out(outlook), outlook.stops[..i])
  loaded = serve(travel, outlook.capacity, before, pickup)
  drive(travel, outlook.capacity, loaded, outlook.stops[i..j])
}

spec fn tail_cost(van: Van, tail: Tail?, capacity: Int) -> Int? {
  rest = try tail
  if van.time <= rest.leave_by and van.load + rest.room <= capacity {
    van.cost + rest.cost
  } else {
    none
  }
}

// For any vehicle at `from` that isn't overloaded, `tail` gives the same answer as driving `stops`.
spec fn summarizes(
  tail: Tail?,
  travel: Travel,
  outlook: Outlook,
  from: Str,
  stops: [Stop],
) -> Bool {
  every van: Van {
    if van.location == from and van.load <= outlook.capacity {
      trip_cost(travel, outlook, van, stops) == tail_cost(van, tail, outlook.capacity)
    }
  }
}

spec fn is_surveyed(gap: Gap, travel: Travel, outlook: Outlook, delivery: Stop, k: Int) -> Bool {
  if not 0 <= k <= outlook.stops.size { return false }
  from = if k == 0 { outlook.location } else { outlook.stops[k - 1].visit.location }
  gap.to_delivery == travel.supplied(from, delivery.visit.location)
    and (k == outlook.stops.size
      or gap.to_next == travel.supplied(from, outlook.stops[k].visit.location))
    and summarizes(gap.after_delivery, travel, outlook, delivery.visit.location, outlook.stops[k..])
}

spec fn total_with_job(
  travel: Travel,
  outlook: Outlook,
  pickup: Stop,
  delivery: Stop,
  i: Int,
  j: Int,
) -> Int? {
  trip_cost(travel, outlook, setting_out(outlook), with_job(outlook.stops, pickup, delivery, i, j))
}

// With the pickup in gap i, `best` is the cheapest feasible delivery in the gaps before `end`,
// and the first of those that are as cheap.
spec fn is_best_before(
  best: Delivery?,
  travel: Travel,
  outlook: Outlook,
  pickup: Stop,
  delivery: Stop,
  i: Int,
  end: Int,
) -> Bool {
  is_feasible = if best is some(found) {
    i <= found.gap < end
      and total_with_job(travel, outlook, pickup, delivery, i, found.gap) == found.total_cost
  } else {
    true
  }

  is_feasible and every j in i..end {
    if total_with_job(travel, outlook, pickup, delivery, i, j) is some(cost) {
      best is some(found)
        and (found.total_cost < cost or (found.total_cost == cost and found.gap <= j))
    }
  }
}

proof fn drive_in_two(travel: Travel, capacity: Int, van: Van?, first: [Stop], second: [Stop]) {
  claim drive(travel, capacity, van, first + second)
    == drive(travel, capacity, drive(travel, capacity, van, first), second)

  if first.size > 0 {
    drive_in_two(travel, capacity, serve(travel, capacity, van, first[0]), first[1..], second)
  }
}

proof fn drive_one_more(travel: Travel, capacity: Int, van: Van?, stops: [Stop], last: Stop) {
  claim drive(travel, capacity, van, stops + [last])
    == serve(travel, capacity, drive(travel, capacity, van, stops), last)
}

proof fn drive_with_job(
  travel: Travel,
  outlook: Outlook,
  pickup: Stop,
  delivery: Stop,
  i: Int,
  j: Int,
) {
  require 0 <= i <= j <= outlook.stops.size
  claim trip_cost(
    travel,
    outlook,
    setting_out(outlook),
    with_job(outlook.stops, pickup, delivery, i, j),
  )
    == trip_cost(
      travel,
      outlook,
      serve(travel, outlook.capacity, carrying(travel, outlook, pickup, i, j), delivery),
      outlook.stops[j..],
    )

  spec (stops, capacity, start) = (outlook.stops, outlook.capacity, setting_out(outlook))

  // The route is driven in five parts: up to the pickup, the pickup, up to the delivery, the
  // delivery, and the rest.
  drive_one_more(travel, capacity, start, stops[..i], pickup)
  drive_in_two(travel, capacity, start, stops[..i] + [pickup], stops[i..j])  // with the load
  drive_one_more(travel, capacity, start, stops[..i] + [pickup] + stops[i..j], delivery)
  drive_in_two(
    travel,
    capacity,
    start,
    stops[..i] + [pickup] + stops[i..j] + [delivery],
    stops[j..],
  )
}

proof fn carry_one_more(travel: Travel, outlook: Outlook, pickup: Stop, i: Int, j: Int) {
  require 0 <= i <= j < outlook.stops.size
  claim carrying(travel, outlook, pickup, i, j + 1)
    == serve(travel, outlook.capacity, carrying(travel, outlook, pickup, i, j), outlook.stops[j])

  spec (stops, capacity) = (outlook.stops, outlook.capacity)
  spec loaded =
    serve(travel, capacity, drive(travel, capacity, setting_out(outlook), stops[..i]), pickup)
  drive_one_more(travel, capacity, loaded, stops[i..j], stops[j])
}

proof fn prepend_is_right(
  travel: Travel,
  outlook: Outlook,
  from: Str,
  stops: [Stop],
  rest: Tail?,
  tail: Tail?,
) {
  require stops.size > 0
  require summarizes(rest, travel, outlook, stops[0].visit.location, stops[1..])
  require tail == prepend(travel.supplied(from, stops[0].visit.location), stops[0], rest)
  claim summarizes(tail, travel, outlook, from, stops)

  failure_is_final(travel, outlook.capacity, stops[1..])
}
