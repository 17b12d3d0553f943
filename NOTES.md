# Notes

## Rules that must always hold

1. I'm offered the cheapest position that works, among the routes that can take a job, and I'm told
   "nowhere" only if there is none. That counts the positions ahead of a stop that its courier needn't
   leave for yet.
2. No vehicle is overloaded by what's on board or on any leg to come, however its jobs or its capacity
   change, and even when two dispatchers confirm at once. That includes a vehicle that's swapped in.
3. A new job never makes us break a promised window, counting waiting and loading time, even that of the
   stop that it goes ahead of. Withdrawing or moving a job never makes another stop late, or a late one later.
4. A confirmed job is on exactly one route, where it's picked up once and then delivered once. That's so at
   every moment of a move, even through a refusal, a race or a crash.
5. The stops I've finished never move or disappear. Once I'm heading for a stop, no job, withdrawal, move,
   changed travel time, handover or restart moves it, removes it or frees it. A swap changes none of my
   stops at all, nor their statuses, their expected times or when I set off.
6. A courier sees and reports only their own routes.
7. What the service has confirmed is still there after a crash.
8. Neither a vehicle nor a courier ever has two open routes, even if the shifts don't overlap, or two
   dispatchers ask at once.
9. No job is proposed for, confirmed on or moved to a route whose courier is overdue.
10. There's always an admin who isn't disabled, even when admins disable each other at once.

## Other rules

### Planning

- A window covers the start of the work at a stop, so loading may run past its end. Both ends of a
  window count as inside it.
- A route ends at its last stop, and not at a depot. That stop has to be finished by its `ends_at`.
- A route that's late takes a job only if every stop that can still move is then in time. Lateness at
  a finished stop, or at the one that the courier is heading for, doesn't count.
- A route whose courier is disabled takes no job until they're enabled or it's handed over.
- A leg that no manager has supplied can't be driven, and isn't pieced together from others. Staying
  at a location is free. A detour may be cheaper than the direct leg, so `added_cost` can be negative.
- Only driving costs money. Waiting and loading take time, but cost nothing.
- A travel time that makes a promise late is accepted.
- Confirming checks only the proposal's own route, and not whether another has become cheaper.
- A confirmation, a withdrawal and a move each count from when they were checked. So while that one
  write is being saved, a route can show `heading` for a stop that's then displaced or taken off.
- A move to an unknown route gets its 404 after a withdrawal's refusals. An unknown `from_route` is just
  one that the job isn't on.

### On the road

- A stop counts as finished when its report arrives. A report outside its stop's window is accepted, even
  hours early, and an early one isn't marked. Neither a report nor setting off can be undone.
- If the clock is set back to before a route's start, its courier may still report if they've finished
  a stop, or if they're heading for one that the clock didn't free.
- A courier who should have finished a stop, and hasn't reported it, is expected to finish it right now.
- Handing a route to its own courier, even a disabled one, succeeds and changes nothing. So does closing a
  closed route.
- A route keeps no record of its earlier vehicles or couriers. A closed one keeps its last `capacity`.

### Accounts

- Nobody can reset a forgotten password.
- Of two admins who disable each other at once, the loser gets 403, or 401 if their token had already
  ended. The users that an admin added keep their access when that admin is disabled.

### Input and storage

- A time that a caller sent isn't capped, even within the last millisecond of the year 9999.
- A vehicle's name can't be `.` or `..`, or have a control character.
- A job whose delivery window closes before its pickup window opens is refused.
- The limits are 500 open routes, 400 stops on a route (finished ones too), 10,000 legs in a request,
  100 bytes in a location's or a vehicle's name, 10⁹ for a load or a capacity, 10¹² for a leg's cost,
  30 days for a leg or for the work at a stop, and the years 1970 to 9999. A request's body may take
  64 KiB, or 16 MiB for legs, which is enough for those however their JSON is escaped.
- Vehicles, legs, users, routes and confirmed jobs are never deleted, and staff have no quota. All of it
  is in memory, and once three quarters of that is used, writes that add data get 507. The reply to a
  confirmation, a withdrawal, a move, a handover or a swap that has an idempotency key is kept for a day
  too.
