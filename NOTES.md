# Notes

## Open questions about the spec

- Should a time that a caller sent be shown as `9999-12-31T23:59:59.999Z` if it's later? It can be so only
  by a fraction of a millisecond, and is still RFC 3339. So a window or a shift is shown as it was sent,
  and only the times that the service works out are capped.

## Rules that must always hold

1. I'm offered the cheapest position that works, among the routes that can take a job, and I'm told
   "nowhere" only if there is none. That counts the positions ahead of a stop that its courier needn't
   leave for yet.
2. No vehicle is overloaded by what's on board or on any leg to come, however its capacity changes, and
   even when two dispatchers confirm at once. That includes a vehicle that's swapped in.
3. A new job never makes us break a promised window, counting waiting and loading time. That
   includes the window of the stop that it goes ahead of.
4. A confirmed job is on exactly one route, where it's picked up once and then delivered once. A job
   that I move is on exactly one route at every moment, even through a refusal, a race or a crash.
5. The stops I've finished never move or disappear. Once I'm heading for a stop, no job, withdrawal,
   move, changed travel time, handover or restart moves it, removes it or frees it.
6. A courier sees and reports only their own routes.
7. What the service has confirmed is still there after a crash.
8. Withdrawing or moving a job never makes another stop late, or a late one later, and never overloads
   a vehicle.
9. A vehicle never has two open routes, even when two dispatchers ask for it at once.
10. A swap changes none of my stops, their statuses or their expected times, nor when I set off.
11. No job is proposed for, confirmed on or moved to a route whose courier is overdue.
12. There's always an admin who isn't disabled, even when admins disable each other at once.

## Other rules

- A window covers the start of the work at a stop, so loading may run past its end. Both ends of a
  window count as inside it.
- A route ends at its last stop, and not at a depot. That stop has to be finished by its `ends_at`.
- A route that's late takes a job only if every stop that can still move is then in time. Lateness at
  a finished stop, or at the one that the courier is heading for, doesn't count.
- A confirmed job can be withdrawn or moved until its pickup is `heading`, unless the rest of its route
  would then lack a leg or break a promise. Otherwise its route can't be closed until its courier
  reports both stops as finished.
- A confirmation, a withdrawal and a move each count from when they were checked. So while that one
  write is being saved, a route can show `heading` for a stop that's then displaced or taken off.
- A move to an unknown route gets its 404 after a withdrawal's refusals. An unknown `from_route` is just
  one that the job isn't on.
- A travel time that makes a promise late is accepted. The route shows `is_late` at each such stop.
- A vehicle and a courier each have at most one open route, even if the shifts don't overlap.
- A leg that no manager has supplied can't be driven, and isn't pieced together from others. Staying
  at a location is free. A detour may be cheaper than the direct leg, so `added_cost` can be negative.
- Only driving costs money. Waiting and loading take time, but cost nothing.
- A tie goes to the route that was opened first, then the earliest pickup, then the earliest delivery.
- Confirming checks only the proposal's own route, and not whether another has become cheaper.
- A stop counts as finished when its report arrives. Reports come in the route's order, and not
  before its start time. Repeating one changes nothing.
- A report outside its stop's window is accepted, even hours early, and can't be undone. An early one
  isn't marked. Setting off can't be undone either.
- If the clock is set back to before a route's start, its courier may still report if they've finished
  a stop, or if they're heading for one that the clock didn't free.
- A courier who should have finished a stop, and hasn't reported it, is expected to finish it right now,
  even once they're overdue.
- A route whose courier is disabled takes no job until they're enabled or it's handed over.
- A swap gets `overloaded` only if no other refusal applies. A route keeps no record of its earlier
  vehicles.
- Nobody can reset a forgotten password. A manager can add another manager, whom only an admin can
  disable.
- Of two admins who disable each other at once, the loser gets 403, or 401 if their token had already
  ended. The users that an admin added keep their access when that admin is disabled.
- Vehicles, legs, users, routes and confirmed jobs are never deleted, and staff have no quota. All of it
  is in memory, and once three quarters of that is used, writes that add data get 507. The reply to a
  confirmation, a withdrawal, a move, a handover or a swap that has an idempotency key is kept for a day
  too.
- A vehicle's name can't be `.` or `..`, or have a control character.
- A job whose delivery window closes before its pickup window opens is refused.
- The limits are 500 open routes, 400 stops on a route (finished ones too), 10,000 legs in a request,
  100 bytes in a location's or a vehicle's name, 10⁹ for a load or a capacity, 10¹² for a leg's cost,
  30 days for a leg or for the work at a stop, and the years 1970 to 9999. A request's body may take
  64 KiB, or 16 MiB for legs, which is enough for those however their JSON is escaped.
