# Pickup insertion dispatcher

An HTTP service that slots new jobs into live courier routes, at the cheapest position that respects
each vehicle's capacity and every promised time window. NOTES.md has the rules, and the choices made
where SPEC.md is silent.

## Running it

    stet build
    ADMIN_NAME=root ADMIN_PASSWORD='a long password' tmp/main

It listens on 127.0.0.1:8080 (`HOST`, `PORT`), and saves to data/ (`DATA`). The first start makes
that admin, who adds everyone else. In another shell, with curl, jq and GNU date:

```sh
call() { curl -s -X "$1" "127.0.0.1:8080$2" ${token:+-H "Authorization: Bearer $token"} --json "$3"; }
hours() { date -u -d "$1 hours" +%FT%TZ; }
token=$(call POST /login '{"name": "root", "password": "a long password"}' | jq -r .token)

# Set up a courier, a vehicle and the roads, and open a route.
cat=$(call POST /users '{"name": "cat", "password": "another password", "role": "courier"}' | jq -r .id)
call PUT /vehicles/van '{"capacity": 10}'
call POST /legs '{"legs": [{"from": "depot", "to": "mill", "seconds": 600, "cost": 300},
                           {"from": "mill", "to": "bakery", "seconds": 900, "cost": 450}]}'
route=$(call POST /routes '{"vehicle": "van", "courier": "'$cat'", "start_location": "depot",
  "starts_at": "'$(hours 0)'", "ends_at": "'$(hours 8)'"}' | jq -r .id)

# Enter a job, ask where it goes, and confirm that.
window='"opens": "'$(hours 0)'", "closes": "'$(hours 2)'", "service_seconds": 300'
job=$(call POST /jobs '{"load": 4, "pickup": {"location": "mill", '"$window"'},
  "delivery": {"location": "bakery", '"$window"'}}' | jq -r .id)
proposal=$(call GET /jobs/$job/proposal | jq -c .proposal)  # Its added_cost is 750.
call POST /jobs/$job/confirm "$proposal" | jq .stops

# The courier reports the pickup.
token=$(call POST /login '{"name": "cat", "password": "another password"}' | jq -r .token)
call POST /routes/$route/finish '{"job": "'$job'", "kind": "pickup"}' | jq '.stops[].status'
```

### If no trusted admin can log in

1. Stop the server. Start it on the same data with a new `ADMIN_PASSWORD`, and an `ADMIN_NAME` that no user
   has, which adds that admin. An old name won't do: it's neither enabled nor given the new password.
2. Log in, find the admins in `GET /users`, and disable each that you don't trust, and anyone they added.

Any admin can disable the new one too. So until you're done, use a `HOST` and `PORT` that only you can reach.

## The API

The roles are `courier`, `dispatcher`, `manager` and `admin`. Each may do what those before it may,
except set off or report stops.

| Request | Who | What it does |
|-|-|-|
| `POST /login` | anyone | Takes `name` and `password`, and returns a bearer `token` |
| `POST /logout`, `POST /password` | any user | The second takes `old_password` and `password` |
| `POST /users` | manager | Takes `name`, `password` and a `role` up to the caller's own |
| `POST /users/:id/disable`, `/enable` | manager | For a user whose role is below the caller's. An admin may name any other admin too |
| `PUT /vehicles/:name` | manager | Sets its `capacity`. Send a slash in the name as `%2F` |
| `POST /legs` | manager | Adds or replaces one-way legs |
| `GET /users`, `/vehicles`, `/legs` | dispatcher | Lists them |
| `POST /jobs` | dispatcher | Enters a job |
| `GET /jobs`, `GET /jobs/:id` | dispatcher | `?is_confirmed=false` lists those that are waiting |
| `DELETE /jobs/:id` | dispatcher | Only while it's waiting |
| `GET /jobs/:id/proposal` | dispatcher | Tries every open route, or just `?route=ID` |
| `POST /jobs/:id/confirm` | dispatcher | Takes the proposal, and returns the route |
| `POST /jobs/:id/withdraw` | dispatcher | Makes a confirmed job wait again, and returns its old route |
| `GET /jobs/:id/move` | dispatcher | Tries every other open route for a confirmed job, or just `?route=ID` |
| `POST /jobs/:id/move` | dispatcher | Takes that proposal, and returns the new route |
| `POST /routes` | dispatcher | Opens a route |
| `PUT /routes/:id/courier` | dispatcher | Hands it to another `courier` |
| `PUT /routes/:id/vehicle` | dispatcher | Swaps it to another `vehicle`, and returns the route |
| `POST /routes/:id/close` | dispatcher | Once every stop is finished |
| `GET /routes`, `GET /routes/:id` | courier (their own) | The list has open routes, or with `?is_closed=true`, closed ones |
| `POST /routes/:id/finish` | its courier | Takes `job`, and `kind` (`pickup` or `delivery`), and returns the route |
| `POST /routes/:id/set-off` | its courier | The same, to report leaving early for that stop |

A proposal has the `route`, the `pickup_index` and `delivery_index` that the two stops would have
among its stops (from 0), and the `added_cost`. It holds no room. Confirming gets 409
`stale_proposal` unless it's still what that route would propose, and you then ask again.

If a job fits nowhere, `proposal` is null, and `obstacles` has a `reason` and a `message` for each
route. The reasons are `closed`, `no_courier`, `courier_overdue`, `route_full`, `vehicle_too_small`,
`no_room`, `route_late`, `missing_leg` (which names one) and `no_time`.

Times are RFC 3339. A list takes `limit` (up to 1,000) and `cursor`, and returns `items` and the `next`
cursor. A page of long routes has fewer than `limit`, so read on until `next` is null. An error has an
`error` code and a `message`. Send an `Idempotency-Key` header to retry a write safely.
A report needs none and ignores one, since its repeat just returns the route as it is then.
`GET /healthz` says whether the server is ready.

## Withdrawing and moving a job

A withdrawal takes the job's two stops off its route, and the others keep their order. It gets 409 for
the first of these that applies, and then nothing changes:

1. `not_confirmed`: the job is on no route.
2. `under_way`: its pickup is `heading` or `finished`.
3. `missing_leg`: the remaining route needs a leg that hasn't been supplied. The reply names the first,
   as in `"missing_leg": {"from": "depot", "to": "mill"}`.
4. `breaks_promise`: a remaining stop, or the route's end, would be late, and later than it's expected now.

A move is a withdrawal and a confirmation in one step. Its proposal also has `from_route`, and
`saved_cost`, which is how much less that route's driving would cost, and may be negative. It's offered
even if it adds more than it saves. Asking for one is refused as a withdrawal is, and then with
`same_route` if `?route=` names the job's own. Sending one is refused, in this order:

1. with `stale_proposal` if the job isn't on `from_route`;
2. as a withdrawal is, and then with `same_route`;
3. as a confirmation on the new route is;
4. with `stale_proposal` if `saved_cost` is no longer right.

## Swapping a vehicle, or changing its capacity

A swap changes only an open route's `vehicle` and `capacity`. The new vehicle carries on from where the
old one was, and the old one is free at once. Naming the route's own vehicle changes nothing. A swap is
refused for the first of these that applies:

1. 404 for an unknown route, or 409 `closed`.
2. 400: the vehicle isn't set up.
3. 409 `vehicle_busy`: it has another open route.
4. 409 `overloaded`: it can't hold what's on board, or the load on a leg that's still to come.

A vehicle's new capacity is judged in the same way, and gets `overloaded` only for that. Legs to finished
stops don't count, so a finished stop may show a `load_after` above its route's `capacity`. Going back to a
version in which they did count takes a backup.

## When a courier sets off

A courier waits at their last finished stop, or at the route's start, until it's time to leave for the
next stop. That's the latest of the route's start, the moment when that stop became the next one, and
its window's opening less the drive. A route shows it as `sets_off_at`, unless no stop is unfinished.

- Until then the stop is `planned`, and a job may go ahead of it. A new travel time for that leg works
  the time out afresh, but never to before the change.
- From then on the stop is `heading`. It's fixed, and the time never changes.
- A courier who reports setting off while they wait is heading from that moment. For a stop that's
  `heading` or `finished`, it changes nothing. They may also finish the next stop without setting off.
- **Setting the machine's clock back can free a stop,** but only if its courier had to wait for it, and
  didn't set off early.

In data from before couriers could wait, a stop that's fixed when this version first starts stays
fixed, and a route that hasn't started gets its wait then. Going back to that version takes a backup.

## What a route shows of lateness

- A stop that isn't finished has `expected`, with `begins_at`, `finishes_at` and `is_late`, which is true if
  it should begin after its window closes.
- A finished stop has `finished_at` and `is_late`, which is true if the report came later than `closes` plus
  `service_seconds`.
- A route has `overruns`, which is true if its last stop is expected to finish, or was reported finished,
  later than `ends_at`. It's false with no stops.
- A time that works out later than `9999-12-31T23:59:59.999Z` is shown as that moment. Lateness and refusals
  go by the real one.

## When a courier is overdue

A courier is overdue once their `heading` stop is unreported **more than 30 minutes** after it should have
been finished. That's counted from `sets_off_at`, with the drive by the current legs, any wait for the
window, and the work there. So a report ends it, and a slower leg can, but a handover or a swap doesn't.

Meanwhile their route takes no job. Its obstacle is `courier_overdue`, and confirming or moving a job onto
it gets 409 `courier_overdue`. Only `no_courier` comes before that. Everything else works as usual.

The service can't know where a van is. One that has broken down is still offered jobs until those 30
minutes are up, or for as long as it has no stop to head for, and one that's only slow to report gets none.

## What's proved, and what isn't

A stop is *fixed* once it's finished, or its courier is heading for it. A position for a job is
*feasible* if it moves no fixed stop, uses only supplied legs, never overloads the vehicle, and meets the
route's end and the window of every stop that isn't fixed. src/feasibility.stet has the exact definition,
and src/timetable.stet defines a route's expected times.

**Proved of everything that's saved,** by any request, including one that's added later
(src/promises.stet):

- A confirmed job is on exactly one route, where it's picked up once and then delivered once. No
  other job is on any route. A change may withdraw or move it, but can't delete it, or alter its load or
  its windows.
- No route has more load than its capacity, on board or on a leg that's still to come. An open
  route's capacity is its vehicle's.
- No vehicle has two open routes.
- Only an open route gets another vehicle. That changes neither its courier, its shift, its stops, their
  statuses or expected times, nor when the courier sets off.
- When a job is added, the saved route expects to meet the window of each stop that could still move,
  and its own end, counting waiting and loading. That's by the legs of that moment, so a slower road
  or a slow courier can still make it late.
- No job is added to a route whose courier is overdue.
- Taking a job off a route makes no other stop late, and no late stop later. The same goes for the
  route's end.
- Finished stops, and the one that the courier is heading for, never move or disappear. No route is
  removed, and a closed one has no unfinished stop.
- A change finishes at most a route's next stop.
- No change frees the stop that a courier is heading for, or alters the time that they set off. For any
  other courier, that time is worked out as above whenever their stops or their next drive change. So
  no job, report of a finished stop or travel time ties a courier to a stop that they'd have to wait at.
- A departure that needed no wait, or was early, is saved as final, and then holds whatever the clock
  says.

For the first three, the proof is that they hold of an empty store, and that no change breaks them. Data
that an earlier version saved is outside that proof, but had to pass the run-time checks below.

**Proved of the function that answers each request:**

- A proposal is feasible, has the pickup before the delivery, and adds the cost that it says. No
  feasible position is cheaper, on any open route that isn't full, and has a courier who isn't overdue (or
  on the one that `?route=` names). It's null only if there's no such position, and is never for an overdue
  courier. A tie goes to the lowest route id, then the earliest pickup, then the earliest delivery.
- A dispatcher's confirmation is accepted exactly when the job is waiting, the route has a courier, and
  that route would still make the same proposal. The job is then on that route, no other route changes,
  and the stop that the courier is heading for isn't delayed.
- A withdrawal that's accepted takes just the job's stops off its route, and leaves the job waiting.
- A move's proposal is the cheapest in the same way, among the routes other than the job's own. It's made
  only for a job that could be withdrawn, and its `saved_cost` is right.
- A dispatcher's move is accepted only if the job is on `from_route`, withdrawing it saves `saved_cost`,
  and the new route would still make the same proposal. The job is then on the new route, and the old one
  is as a withdrawal leaves it.
- Only a route's courier can report setting off or finishing, and only for the next stop or a finished
  one. Once the shift has started, their report of the next stop is accepted, and leaves that stop fixed.
  A repeat changes nothing, and setting off finishes no stop.
- A dispatcher's swap of an open route is accepted if the vehicle is set up, is free and can hold the rest
  of the load. The route then has that vehicle, and no other route changes. Naming its own changes nothing.
- A manager's new capacity is saved unless the vehicle's open route has more than that still to carry.
- A route is shown with its own vehicle, capacity, stops, loads, statuses and `sets_off_at`, and the
  timetable's times and lateness. Its `overruns`, and each finished stop's `is_late`, are as above,
  and so is a time past the year 9999.
- A courier who asks for a route, or reports on one, gets the same reply or refusal whatever other
  couriers' routes hold, and whether or not they exist. A handler can look inside a stored route only
  through one function, which gives a courier only their own.

**Proved of the code that edits one route,** though it's only tested that each request calls that code
and saves its answer:

- A job's two stops go in at the proposed indexes, and the other stops keep their order.
- A report is refused until the route has started.
- A job can be taken off unless it's under way, or the rest of the route would lack a leg or break a
  promise.

**The proofs stop** at the store and at sign-in, which they trust, and say nothing of a call that
panics. So a request that's "accepted" above can still be refused by a full store, or by a run-time
check. They also trust the clock, and setting that back can free a stop (see "When a courier sets off").
A change counts from when it's checked, and not from when its saving ends (NOTES.md).

What goes into the proved functions, and what comes out, is only tested:

- Reading the request and the clock, and writing JSON.
- That a job, a leg, a vehicle or a new route is saved as it was sent.
- That the job which gets a proposal, or the route which is shown, is the one that was asked for.
- Deciding whether a courier's account can drive.
- Deciding that a vehicle is free, as it should be once its route is closed or swapped to another.
- That a route belongs to the right courier: the one named when it was opened or last handed over. Only
  a report and a swap are proved to leave that alone.

**Checked on every change,** which is refused if it fails: only the right role edits vehicles, legs
and jobs; only a dispatcher or its courier edits a route, apart from the server's review of departures
as it starts; only its courier finishes its stops or sets off early; only a dispatcher swaps its vehicle;
jobs keep their order on a route; a vehicle or a courier has one open route; and an admin who makes a
change isn't disabled after it. The rules above on jobs, vehicles' capacities, windows, overdue couriers and
fixed stops are checked there again.

**Only tested:**

- That the route opened first has the lowest id, even across a restart.
- That old data opens with its fixed stops fixed and its other routes waiting, and that a restart
  changes no wait. Also that an old route shows what was late, and takes a new capacity.
- That a confirmation, either report and a handover each survive crashes and full disks, and these races:
  a confirmation with another, either report, a closing, a new capacity or a deletion, and a report with a
  handover.
- That a withdrawal and a move survive those faults too, and a race with either report, and that a move
  survives one with a confirmation or another move.
- That a withdrawal or a move is refused only for the reasons above, and in that order.
- That a swap survives those faults, and a race with another swap, a new route, a new capacity, a
  confirmation or a report of a finished stop.
- That a swap's refusals come in the order above, that naming the route's own vehicle succeeds, and that
  a swap honors an idempotency key.
- Who may call each request, such as that a courier can't close their route or hand it over.
- Who may disable and enable whom, and that one admin is left when several disable each other at once.
- That a courier's list of routes gives nothing away about others'. How long a reply takes isn't checked.
- That a courier can't make the store grow by repeating a report.
- The reasons why a job doesn't fit, and which refusal a confirmation gets.
- That a confirmation which races an overdue courier's report succeeds only after it.
- The whole server, against a plain model of random days (src/model.tests).

With 20 routes of 398 stops, a proposal took 50 ms. At the limits, 500 such routes, it took 1.2 s, or
2.5 s to explain a job that fit nowhere, and the server peaked at 500 MB. Confirming took 5 ms.
A batch of legs that moved all 500 couriers' waits took 0.5 s, of the second or so that a change may take.
With 493 such routes, asking for a move took 1.8 s where a proposal took 1.5 s. Moving took 11 ms, and
withdrawing 5 ms. With 500 open routes, 100 of them full, swapping a full one's vehicle took 3 ms.
