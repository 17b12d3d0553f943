// A route as it's sent to its courier and to dispatchers.
import format
import json { Json }
import /src/feasibility
import /src/job { StopKind, Time, Visit }
import /src/route { Estimate, Route }
import /src/timetable
import /src/travel { Travel }

// 9999-12-31T23:59:59.999Z. RFC 3339 has no later year.
const last_shown = Moment.from_ms(253_402_300_799_999)

// Each time that the server works out has this type in a reply. One that a caller sent is a Time.
pub type ShownTime = Moment where it <= last_shown

pub data EstimateView { begins_at: ShownTime, finishes_at: ShownTime, is_late: Bool }

pub type StopStatus = finished | heading | planned

// A stop has `finished_at` and `is_late` once it's finished, and `expected` until then.
pub data StopView {
  job: Text,
  kind: StopKind,
  load: Int,
  visit: format.Flat<Visit>,
  load_after: Int,
  status: StopStatus,
  finished_at: ShownTime?,
  is_late: Bool?,
  expected: EstimateView?,
}

pub data RouteView is Json {
  id: Text,
  vehicle: Text,
  capacity: Int,
  courier: Text,
  start_location: Text,
  starts_at: Time,
  ends_at: Time,
  is_closed: Bool,
  overruns: Bool,
  sets_off_at: ShownTime?,  // for the first stop that isn't finished, if there is one
  stops: List<StopView>,
}

pub fn of(id: Str, courier: Str, route: Route, travel: Travel, now: Moment) -> RouteView {
  claim result.sets_off_at
    == if route.finished_at.size < route.stops.size { some(shown(route.sets_off_at)) } else { none }
  claim result.vehicle == route.vehicle and result.capacity == route.capacity
  claim result.overruns == timetable.overruns(route, travel, now)
  claim result.stops.size == route.stops.size
  claim every index, view in result.stops { shows(view, route, travel, now, index) }

  estimates = route.forecast(travel, now)
  done_at = estimates.last()?.finishes_at else route.finished_at.last()
  RouteView {
    id,
    vehicle: route.vehicle,
    capacity: route.capacity,
    courier,
    start_location: route.shift.start_location,
    starts_at: route.shift.starts_at,
    ends_at: route.shift.ends_at,
    is_closed: route.is_closed,
    overruns: done_at is some(end) and end > route.shift.ends_at,
    sets_off_at: if route.has_unfinished_stop() { shown(route.sets_off_at) } else { none },
    stops: stop_views(route, estimates, now),
  }
}

// Whether `view` tells the truth about the stop at `index`.
spec fn shows(view: StopView, route: Route, travel: Travel, now: Moment, index: Int) -> Bool {
  stop = route.stops.get(index) else return false
  is_same_stop = view.job == stop.job
    and view.kind == stop.kind
    and view.load == stop.load
    and view.visit.value == stop.visit
    and view.load_after == route.stops[..index + 1].sum(each => feasibility.load_change(each))

  is_same_stop
    and if index < route.finished_at.size {
      view.status is :finished
        and view.finished_at == shown(route.finished_at[index])
        and view.is_late
          == (route.finished_at[index]
            > stop.visit.closes + Duration.from_seconds(stop.visit.service_seconds))
        and view.expected is none
    } else {
      view.status == (if index < route.fixed_count(now) { :heading } else { :planned })
        and view.finished_at is none
        and view.is_late is none
        and view.expected is some(expected)
        and timetable.begins(route, travel, now, index) is some(begins_at)
        and timetable.leaves(route, travel, now, index + 1) is some(finishes_at)
        and expected.begins_at == shown(begins_at)
        and expected.finishes_at == shown(finishes_at)
        and expected.is_late == (begins_at > stop.visit.closes)
    }
}

fn stop_views(route: Route, estimates: [Estimate], now: Moment) -> List<StopView> {
  (finished, fixed) = (route.finished_at.size, route.fixed_count(now))
  var views = List<StopView>(), load_after = 0
  for index, stop in route.stops {
    invariant load_after == route.stops[..index].sum(each => feasibility.load_change(each))

    load_after += stop.load_change()
    finished_at = route.finished_at.get(index)
    views.push(StopView {
      job: stop.job,
      kind: stop.kind,
      load: stop.load,
      visit: format.Flat(stop.visit),
      load_after,
      status: if index < finished {
        :finished
      } else if index < fixed {
        :heading
      } else {
        :planned
      },
      finished_at: finished_at.map(shown),
      is_late: finished_at.map(at => at > stop.visit.finish_by()),
      expected: if index < finished { none } else { estimate_view(estimates[index - finished]) },
    })
  }

  views
}

// Lateness goes by the real time.
fn estimate_view(estimate: Estimate) -> EstimateView {
  Estimate { begins_at, finishes_at, is_late } = estimate
  EstimateView { begins_at: shown(begins_at), finishes_at: shown(finishes_at), is_late }
}

fn shown(time: Moment) -> ShownTime {
  claim result == if time <= last_shown { time } else { last_shown }

  min(time, last_shown)
}
