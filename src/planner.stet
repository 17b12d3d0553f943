// Chooses among the open routes.
import ./job { Job }
import ./route { Placement, Route }
import ./travel { Travel }

// A route whose courier can't log in takes no job, since nobody would see it.
pub data Candidate { id: Text, route: Route, has_courier: Bool }

// `candidate` is an index into the list that was searched.
pub data Choice { candidate: Size, placement: Placement }

// Returns the cheapest feasible placement on any of the routes. A tie goes to the first of them.
pub fn choose(travel: Travel, candidates: [Candidate], id: Str, job: Job, now: Moment) -> Choice? {
  claim if result is some(best) {
    best.candidate < candidates.size
      and candidates[best.candidate].has_courier
      and candidates[best.candidate].route.propose(travel, id, job, now) == best.placement
  }

  claim every other in candidates {
    if other.has_courier and other.route.propose(travel, id, job, now) is some(offer) {
      result is some(best) and best.placement.added_cost <= offer.added_cost
    }
  }

  // No earlier route is as cheap.
  claim every index, other in candidates {
    if result is some(best)
        and index < best.candidate
        and other.has_courier
        and other.route.propose(travel, id, job, now) is some(offer) {
      best.placement.added_cost < offer.added_cost
    }
  }

  var best: Choice? = none
  for index, candidate in candidates {
    if not candidate.has_courier { continue }
    placement = candidate.route.propose(travel, id, job, now) else continue
    if not (best is some(earlier) and earlier.placement.added_cost <= placement.added_cost) {
      best = Choice { candidate: index, placement }
    }
  }

  best
}
