# Notes

## Open questions about the spec

- **Does a window cover the start of the work at a stop, or all of it?** Here it covers the start.
  A courier who is early waits, and loading may run past the window's end.
- **May a route that's already late take a job?** Here it may only if every stop that can still
  move is then in time. Lateness at a finished stop, or at the one that the courier is heading for,
  doesn't count, as no choice of position can change it.
- **When is a courier heading for a stop?** Here, from the route's start time on, for the first
  stop that isn't finished. Before then, a job may go in ahead of every stop.
- **Does a route return to a depot?** Here it doesn't. It ends at its last stop.
- **Can a promise be withdrawn?** The spec gives no way, so a confirmed job stays on its route.

## Rules that must always hold

1. I'm offered the cheapest position that works, and I'm told "nowhere" only if there is none.
2. No vehicle is ever overloaded, on any leg, even when two dispatchers confirm at once.
3. A new job never makes us break a promised window, counting waiting and loading time.
4. A confirmed job is on exactly one route, where it's picked up once and then delivered once.
5. The stops I've finished, and the one I'm heading for, never move.
6. A courier sees and reports only their own routes.
7. What the service has confirmed is still there after a crash.
