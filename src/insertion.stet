// Finds the cheapest feasible position for a job's two stops in one route.
//
// Every pair of positions is tried, each in constant time: the vehicle is driven forward as far as
// the delivery, and a `Tail` says at once whether it can do the rest. For n stops that takes O(n²)
// steps, and O(n) lookups of legs.
part insertion_proof

import ./feasibility {
  Van, added_cost, drive, failure_is_final, serve, setting_out, trip_cost, with_job,
}
import ./job { Stop, Time }
import ./travel { Leg, Travel }

// The part of a route that can still change. The vehicle leaves `location` at `leaves_at` with
// `load` on board, serves `stops` in order, and has to be done by `ends_at`.
pub data Outlook {
  location: Text,
  leaves_at: Moment,
  load: Int,
  capacity: Int,
  ends_at: Time,
  stops: List<Stop>,
}

// Gap k comes just before the outlook's stop k, and the last gap is after every stop. If the two
// gaps are the same, the delivery follows the pickup at once.
pub data Insertion { pickup_gap: Size, delivery_gap: Size, added_cost: Int }

// Returns none if no position is feasible. A tie goes to the earliest pickup, and then to the
// earliest delivery.
pub fn cheapest(travel: Travel, outlook: Outlook, pickup: Stop, delivery: Stop) -> Insertion? {
  // The answer is feasible, and adds the cost that it says.
  claim if result is some(best) {
    added_cost(travel, outlook, pickup, delivery, best.pickup_gap, best.delivery_gap)
      == best.added_cost
  }

  // If any position is feasible, there's an answer that costs no more.
  claim every i in 0..=outlook.stops.size {
    every j in i..=outlook.stops.size {
      if added_cost(travel, outlook, pickup, delivery, i, j) is some(cost) {
        result is some(best) and best.added_cost <= cost
      }
    }
  }

  // No earlier position is as cheap.
  claim every i in 0..=outlook.stops.size {
    every j in i..=outlook.stops.size {
      if result is some(best)
          and added_cost(travel, outlook, pickup, delivery, i, j) == best.added_cost {
        best.pickup_gap < i or (best.pickup_gap == i and best.delivery_gap <= j)
      }
    }
  }

  gaps = survey(travel, outlook, delivery)
  planned = planned_cost(travel, outlook)
  var best: Insertion? = none
  var progress: Progress? = Progress { time: outlook.leaves_at, load: outlook.load, cost: 0 }
  for gap in 0..gaps.size {
    invariant if gap < gaps.size {
      van_at(outlook.location_before(gap), progress)
        == drive(travel, outlook.capacity, setting_out(outlook), outlook.stops[..gap])
    }

    // Nothing with an earlier pickup is cheaper than `best`.
    invariant every i in 0..gap {
      every j in i..=outlook.stops.size {
        if added_cost(travel, outlook, pickup, delivery, i, j) is some(cost) {
          best is some(known) and known.added_cost <= cost
        }
      }
    }

    // `best` has an earlier pickup.
    invariant if best is some(known) { known.pickup_gap < gap }

    // So far, it comes first among those that are as cheap.
    invariant every i in 0..gap {
      every j in i..=outlook.stops.size {
        if best is some(known)
            and added_cost(travel, outlook, pickup, delivery, i, j) == known.added_cost {
          known.pickup_gap < i or (known.pickup_gap == i and known.delivery_gap <= j)
        }
      }
    }

    to_pickup = travel.leg(outlook.location_before(gap), pickup.visit.location)
    loaded = advance(progress, to_pickup, pickup, outlook.capacity)
    if cheapest_delivery(travel, outlook, gaps, gap, loaded, pickup, delivery) is some(found) {
      added = found.total_cost - planned
      if not (best is some(earlier) and earlier.added_cost <= added) {
        best = Insertion { pickup_gap: gap, delivery_gap: found.gap, added_cost: added }
      }
    }

    if gap < outlook.stops.size {
      proof drive_one_more(
        travel,
        outlook.capacity,
        setting_out(outlook),
        outlook.stops[..gap],
        outlook.stops[gap],
      )
      progress = advance(progress, gaps[gap].to_next, outlook.stops[gap], outlook.capacity)
    }
  }

  best
}

data Delivery { gap: Size, total_cost: Int }

// `loaded` is the vehicle as it leaves a pickup in `pickup_gap`.
fn cheapest_delivery(
  travel: Travel,
  outlook: Outlook,
  gaps: [Gap],
  pickup_gap: Size,
  loaded: Progress?,
  pickup: Stop,
  delivery: Stop,
) -> Delivery? {
  proved require gaps.size == outlook.stops.size + 1 and pickup_gap < gaps.size
  proved require every k in 0..gaps.size { is_surveyed(gaps[k], travel, outlook, delivery, k) }
  proved require van_at(pickup.visit.location, loaded)
    == carrying(travel, outlook, pickup, pickup_gap, pickup_gap)
  claim is_best_before(result, travel, outlook, pickup, delivery, pickup_gap, gaps.size)

  var best: Delivery? = none, progress = loaded
  for gap in pickup_gap..gaps.size {
    invariant if gap < gaps.size {
      van_at(
        if gap == pickup_gap {
          pickup.visit.location
        } else {
          outlook.stops[gap - 1].visit.location
        },
        progress,
      ) == carrying(travel, outlook, pickup, pickup_gap, gap)
    }

    invariant is_best_before(best, travel, outlook, pickup, delivery, pickup_gap, gap)

    // The survey's legs start at the stop before the gap, so they're no use just after the pickup.
    is_at_pickup = gap == pickup_gap
    to_delivery = if is_at_pickup {
      travel.leg(pickup.visit.location, delivery.visit.location)
    } else {
      gaps[gap].to_delivery
    }

    delivered = advance(progress, to_delivery, delivery, outlook.capacity)
    total = complete(delivered, gaps[gap].after_delivery, outlook.capacity)
    prove is_surveyed(gaps[gap], travel, outlook, delivery, gap)
    prove van_at(delivery.visit.location, delivered) == serve(
      travel,
      outlook.capacity,
      carrying(travel, outlook, pickup, pickup_gap, gap),
      delivery,
    )
    prove total == total_with_job(travel, outlook, pickup, delivery, pickup_gap, gap) by {
      drive_with_job(travel, outlook, pickup, delivery, pickup_gap, gap)
      failure_is_final(travel, outlook.capacity, outlook.stops[gap..])
    }

    if total is some(total_cost) {
      if not (best is some(earlier) and earlier.total_cost <= total_cost) {
        best = Delivery { gap, total_cost }
      }
    }

    if gap < outlook.stops.size {
      to_next = if is_at_pickup {
        travel.leg(pickup.visit.location, outlook.stops[gap].visit.location)
      } else {
        gaps[gap].to_next
      }

      proof carry_one_more(travel, outlook, pickup, pickup_gap, gap)
      progress = advance(progress, to_next, outlook.stops[gap], outlook.capacity)
    }
  }

  best
}

pub fn Outlook.location_before(self, gap: Size) -> Str {
  if gap == 0 { @location } else { @stops[gap - 1].visit.location }
}

fn planned_cost(travel: Travel, outlook: Outlook) -> Int {
  claim result == feasibility.planned_cost(travel, outlook, outlook.stops.size)

  var cost = 0
  for index, stop in outlook.stops {
    invariant cost == feasibility.planned_cost(travel, outlook, index)

    cost += travel.known_leg(outlook.location_before(index), stop.visit.location).cost
  }

  cost
}

// The vehicle as it leaves a stop, with what it has cost so far.
data Progress { time: Moment, load: Int, cost: Int }

// Drives `leg` and serves `stop`. Returns none if that, or an earlier step, can't be done.
fn advance(progress: Progress?, leg: Leg?, stop: Stop, capacity: Int) -> Progress? {
  (before, drive) = (try progress, try leg)
  begins = max(before.time + Duration.from_seconds(drive.seconds), stop.visit.opens)
  load = before.load + stop.load_change()
  if begins > stop.visit.closes or load > capacity { return none }
  time = begins + Duration.from_seconds(stop.visit.service_seconds)
  Progress { time, load, cost: before.cost + drive.cost }
}

// What the rest of a route asks of a vehicle at some location: it has to leave by `leave_by`, and
// have `room` to spare. The rest then costs `cost`.
data Tail { leave_by: Moment, room: Int, cost: Int } where room >= 0

// The tail that drives `leg`, serves `stop` and goes on with `rest`. Returns none if no vehicle
// could do that, however early it left.
fn prepend(leg: Leg?, stop: Stop, rest: Tail?) -> Tail? {
  (drive, after) = (try leg, try rest)
  service = Duration.from_seconds(stop.visit.service_seconds)
  begin_by = min(stop.visit.closes, after.leave_by - service)
  if begin_by < stop.visit.opens { return none }
  Tail {
    leave_by: begin_by - Duration.from_seconds(drive.seconds),
    room: max(stop.load_change() + after.room, 0),
    cost: drive.cost + after.cost,
  }
}

// Returns the whole trip's cost, or none if the vehicle can't do the tail.
fn complete(progress: Progress?, tail: Tail?, capacity: Int) -> Int? {
  (done, rest) = (try progress, try tail)
  if done.time > rest.leave_by or done.load + rest.room > capacity { return none }
  done.cost + rest.cost
}

// What's true of a gap wherever the pickup goes. Both legs start at the location before the gap.
data Gap { to_next: Leg?, to_delivery: Leg?, after_delivery: Tail? }

fn survey(travel: Travel, outlook: Outlook, delivery: Stop) -> List<Gap> {
  claim result.size == outlook.stops.size + 1
  claim every k in 0..result.size { is_surveyed(result[k], travel, outlook, delivery, k) }

  stop_count = outlook.stops.size
  var rest: Tail? = Tail { leave_by: outlook.ends_at, room: 0, cost: 0 }
  to_last = travel.leg(outlook.location_before(stop_count), delivery.visit.location)

  // The loop replaces all but the last of these.
  last = Gap { to_next: none, to_delivery: to_last, after_delivery: rest }
  var gaps = List.filled(stop_count + 1, last)
  for gap in reverse 0..stop_count {
    invariant summarizes(rest, travel, outlook, outlook.location_before(gap), outlook.stops[gap..])
    invariant every k in gap..gaps.size { is_surveyed(gaps[k], travel, outlook, delivery, k) }

    (from, next) = (outlook.location_before(gap), outlook.stops[gap])
    to_next = travel.leg(from, next.visit.location)
    gaps[gap] = Gap {
      to_next,
      to_delivery: travel.leg(from, delivery.visit.location),
      after_delivery: prepend(travel.leg(delivery.visit.location, next.visit.location), next, rest),
    }

    spec later = rest
    rest = prepend(to_next, next, rest)
    proof prepend_is_right(travel, outlook, from, outlook.stops[gap..], later, rest)
    proof prepend_is_right(
      travel,
      outlook,
      delivery.visit.location,
      outlook.stops[gap..],
      later,
      gaps[gap].after_delivery,
    )
  }

  gaps
}
