# Notes

## Open questions about the spec

- **Does a window cover the start of the work at a stop, or all of it?** Here it covers the start.
  A courier who is early waits, and loading may run past the window's end.
- **May a route that's already late take a job?** Here it may only if every stop that can still
  move is then in time. Lateness at a finished stop, or at the one that the courier is heading for,
  doesn't count, as no choice of position can change it.
- **When is a courier heading for a stop?** Here, from the route's start time on, for the first
  stop that isn't finished. Before then, a job may go in ahead of every stop. That holds even if
  the stop's window is hours away, so a late job on an idle route ties its courier up until then:
  once a 15:00 pickup is confirmed at 09:00, a 10:00 job next door gets `no_time`. The stop could
  instead stay movable until the courier has to leave for it, or says that they have.
- **Should a started route stay started if the clock is set back?** Here the machine's clock decides.
  If it's set back to before the start, and no stop has been reported, a job can go in ahead of the
  stop that the courier is heading for. A "setting off" report, which is saved, would prevent that.
- **Does a route return to a depot?** Here it doesn't. It ends at its last stop.
- **Can a promise be withdrawn?** The spec gives no way, so a confirmed job stays on its route. If a
  customer cancels, the route can't be closed until its courier reports both stops as finished.
- **What if a manager's new travel time makes a promise late?** Here it's accepted, since the road
  is slower either way, and the route shows `is_late` at each stop that it affects.
- **Should a report outside its stop's window be refused or flagged?** Here it's accepted, even hours
  before the window opens, and can't be undone. A finished stop has its time, but no `is_late`.
- **May a capacity go below a load that's already been delivered?** Here it can't, until that route is
  closed. Meanwhile the route takes jobs by its old capacity.
- **Who mends an account?** Nobody can reset a forgotten password, or disable an admin. A manager can
  add another manager, whom only an admin can disable.
- **How long is history kept, and may staff store without limit?** Here vehicles, legs, users, routes
  and confirmed jobs are never deleted, and staff have no quota. All of it is in memory, and once three
  quarters of that is used, writes that add data get 507. The reply to a confirmation or a handover
  that has an idempotency key is kept for a day too, which is up to 170 KB for a full route.

## Rules that must always hold

1. I'm offered the cheapest position that works, and I'm told "nowhere" only if there is none.
2. No vehicle is ever overloaded, on any leg, even when two dispatchers confirm at once.
3. A new job never makes us break a promised window, counting waiting and loading time.
4. A confirmed job is on exactly one route, where it's picked up once and then delivered once.
5. The stops I've finished, and the one I'm heading for, never move.
6. A courier sees and reports only their own routes.
7. What the service has confirmed is still there after a crash.

## Other rules

- A route's last stop has to be finished by its `ends_at`. Both ends of a window count as inside it.
- A vehicle and a courier each have at most one open route, even if the shifts don't overlap.
- A leg that no manager has supplied can't be driven, and isn't pieced together from others. Staying
  at a location is free. A detour may be cheaper than the direct leg, so `added_cost` can be negative.
- Only driving costs money. Waiting and loading take time, but cost nothing.
- A tie goes to the route that was opened first, then the earliest pickup, then the earliest delivery.
- Confirming checks only the proposal's own route, and not whether another has become cheaper.
- A stop counts as finished when its report arrives. Reports come in the route's order, and not
  before its start time. Repeating one changes nothing.
- A courier who is overdue at a stop, and hasn't reported it, is expected to finish it right now.
- A courier who has nothing left to do waits where they are, and sets off when a job is confirmed.
- A route whose courier is disabled takes no job until they're enabled or it's handed over.
- A vehicle's capacity can't be lowered below the load on any leg of its open route.
- A vehicle's name can't be `.` or `..`, or have a control character.
- A job whose delivery window closes before its pickup window opens is refused.
- The limits are 500 open routes, 400 stops on a route (finished ones too), 10,000 legs in a request,
  100 bytes in a location's or a vehicle's name, 10⁹ for a load or a capacity, 10¹² for a leg's cost,
  30 days for a leg or for the work at a stop, and the years 1970 to 9999. A request's body may take
  64 KiB, or 16 MiB for legs, which is enough for those however their JSON is escaped.
