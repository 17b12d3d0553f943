# Pickup insertion dispatcher

This is an HTTP service for a courier company. A dispatcher enters a job, which is a load with a pickup
and a delivery, and the service proposes where it adds the least cost to a live route. It never overloads a
vehicle or breaks a promised time window to do so. Couriers see their own routes, and report their stops.

NOTES.md lists the rules that must always hold, and [the last section](#how-sure-each-rule-is) here says how
sure each one is. AGENTS.md shows a programmer around the code.

## Running it

    stet build
    ADMIN_NAME=root ADMIN_PASSWORD='a long password' tmp/main

It listens on 127.0.0.1:8080 (`HOST`, `PORT`), and saves to data/ (`DATA`). The first start makes
that admin, who adds everyone else. In another shell, with curl, jq and GNU date:

```sh
call() { curl -s -X "$1" "127.0.0.1:8080$2" ${token:+-H "Authorization: Bearer $token"} --json "$3"; }
hours() { date -u -d "$1 hours" +%FT%TZ; }
token=$(call POST /login '{"name": "root", "password": "a long password"}' | jq -r .token)

# Set up a courier, a vehicle and the roads, and open a route.
cat=$(call POST /users '{"name": "cat", "password": "another password", "role": "courier"}' | jq -r .id)
call PUT /vehicles/van '{"capacity": 10}'
call POST /legs '{"legs": [{"from": "depot", "to": "mill", "seconds": 600, "cost": 300},
                           {"from": "mill", "to": "bakery", "seconds": 900, "cost": 450}]}'
route=$(call POST /routes '{"vehicle": "van", "courier": "'$cat'", "start_location": "depot",
  "starts_at": "'$(hours 0)'", "ends_at": "'$(hours 8)'"}' | jq -r .id)

# Enter a job, ask where it goes, and confirm that.
window='"opens": "'$(hours 0)'", "closes": "'$(hours 2)'", "service_seconds": 300'
job=$(call POST /jobs '{"load": 4, "pickup": {"location": "mill", '"$window"'},
  "delivery": {"location": "bakery", '"$window"'}}' | jq -r .id)
proposal=$(call GET /jobs/$job/proposal | jq -c .proposal)  # Its added_cost is 750.
call POST /jobs/$job/confirm "$proposal" | jq .stops

# The courier reports the pickup.
token=$(call POST /login '{"name": "cat", "password": "another password"}' | jq -r .token)
call POST /routes/$route/finish '{"job": "'$job'", "kind": "pickup"}' | jq '.stops[].status'
```

## The API

The roles are `courier`, `dispatcher`, `manager` and `admin`. Each may do what those before it may,
except set off or report stops.

| Request | Who | What it does |
|-|-|-|
| `POST /login` | anyone | Takes `name` and `password`, and returns a bearer `token` |
| `POST /logout`, `POST /password` | any user | The second takes `old_password` and `password` |
| `POST /users` | manager | Takes `name`, `password` and a `role` up to the caller's own |
| `POST /users/:id/disable`, `/enable` | manager | For a user whose role is below the caller's. An admin may name any other admin too |
| `PUT /vehicles/:name` | manager | Sets its `capacity`. Send a slash in the name as `%2F` |
| `POST /legs` | manager | Adds or replaces one-way legs |
| `GET /users`, `/vehicles`, `/legs` | dispatcher | Lists them |
| `POST /jobs` | dispatcher | Enters a job |
| `GET /jobs`, `GET /jobs/:id` | dispatcher | `?is_confirmed=false` lists those that are waiting |
| `DELETE /jobs/:id` | dispatcher | Only while it's waiting |
| `GET /jobs/:id/proposal` | dispatcher | Tries every open route, or just `?route=ID` |
| `POST /jobs/:id/confirm` | dispatcher | Takes the proposal, and returns the route |
| `POST /jobs/:id/withdraw` | dispatcher | Makes a confirmed job wait again, and returns its old route |
| `GET /jobs/:id/move` | dispatcher | Tries every other open route for a confirmed job, or just `?route=ID` |
| `POST /jobs/:id/move` | dispatcher | Takes that proposal, and returns the new route |
| `POST /routes` | dispatcher | Opens a route |
| `PUT /routes/:id/courier` | dispatcher | Hands it to another `courier` |
| `PUT /routes/:id/vehicle` | dispatcher | Swaps it to another `vehicle`, and returns the route |
| `POST /routes/:id/close` | dispatcher | Once every stop is finished |
| `GET /routes`, `GET /routes/:id` | courier (their own) | The list has open routes, or with `?is_closed=true`, closed ones |
| `POST /routes/:id/finish` | its courier | Takes `job`, and `kind` (`pickup` or `delivery`), and returns the route |
| `POST /routes/:id/set-off` | its courier | The same, to report leaving early for that stop |

A proposal has the `route`, the `pickup_index` and `delivery_index` that the two stops would have
among its stops (from 0), and the `added_cost`. A tie goes to the route that was opened first, then the
earliest pickup, then the earliest delivery. A proposal holds no room. Confirming gets 409 `stale_proposal`
unless it's still what that route would propose, and you then ask again.

If a job fits nowhere, `proposal` is null, and `obstacles` has a `reason` and a `message` for each
route. The reasons are `closed`, `no_courier`, `courier_overdue`, `route_full`, `vehicle_too_small`,
`no_room`, `route_late`, `missing_leg` (which names one) and `no_time`.

Times are RFC 3339. A list takes `limit` (up to 1,000) and `cursor`, and returns `items` and the `next`
cursor. A page of long routes has fewer than `limit`, so read on until `next` is null. An error has an
`error` code and a `message`. Send an `Idempotency-Key` header to retry a write safely.
A report needs none and ignores one, since its repeat just returns the route as it is then.
`GET /healthz` says whether the server is ready.

## Withdrawing and moving a job

A withdrawal takes the job's two stops off its route, and the others keep their order. It gets 409 for
the first of these that applies, and then nothing changes:

1. `not_confirmed`: the job is on no route.
2. `under_way`: its pickup is `heading` or `finished`.
3. `missing_leg`: the remaining route needs a leg that hasn't been supplied. The reply names the first,
   as in `"missing_leg": {"from": "depot", "to": "mill"}`.
4. `breaks_promise`: a remaining stop, or the route's end, would be late, and later than it's expected now.

A job whose courier sets off for it at once is `heading` as it's confirmed, so it can never be withdrawn.

A move is a withdrawal and a confirmation in one step. Its proposal also has `from_route`, and
`saved_cost`, which is how much less that route's driving would cost, and may be negative. It's offered
even if it adds more than it saves. Asking for one is refused as a withdrawal is, and then with
`same_route` if `?route=` names the job's own. Sending one is refused, in this order:

1. with `stale_proposal` if the job isn't on `from_route`;
2. as a withdrawal is, and then with `same_route`;
3. as a confirmation on the new route is;
4. with `stale_proposal` if `saved_cost` is no longer right.

## Swapping a vehicle, or changing its capacity

A swap changes only an open route's `vehicle` and `capacity`. The new vehicle carries on from where the
old one was, and the old one is free at once. Naming the route's own vehicle changes nothing. A swap is
refused for the first of these that applies:

1. 404 for an unknown route, or 409 `closed`.
2. 400: the vehicle isn't set up.
3. 409 `vehicle_busy`: it has another open route.
4. 409 `overloaded`: it can't hold what's on board, or the load on a leg that's still to come.

A vehicle's new capacity is judged in the same way, and gets `overloaded` only for that. Legs to finished
stops don't count, so a finished stop may show a `load_after` above its route's `capacity`.

## When a courier sets off

A courier waits at their last finished stop, or at the route's start, until it's time to leave for the
next stop. That's the latest of the route's start, the moment when that stop became the next one, and
its window's opening less the drive. A route shows it as `sets_off_at`, unless no stop is unfinished.

- Until then the stop is `planned`, and a job may go ahead of it. A new travel time for that leg works
  the time out afresh, but never to before the change.
- From then on the stop is `heading`. It's fixed, and the time never changes.
- A courier who reports setting off while they wait is heading from that moment. For a stop that's
  `heading` or `finished`, it changes nothing. They may also finish the next stop without setting off.
- **Setting the machine's clock back can free a stop,** but only if its courier had to wait for it, and
  didn't set off early.
- **A clock that runs ahead can fix a stop for good.** If the server restarts or a leg is supplied while
  the clock is past `sets_off_at`, the stop stays `heading` even once the clock is put right.

## What a route shows of lateness

- A stop that isn't finished has `expected`, with `begins_at`, `finishes_at` and `is_late`, which is true if
  it should begin after its window closes.
- A finished stop has `finished_at` and `is_late`, which is true if the report came later than `closes` plus
  `service_seconds`.
- A route has `overruns`, which is true if its last stop is expected to finish, or was reported finished,
  later than `ends_at`. It's false with no stops.
- A time that works out later than `9999-12-31T23:59:59.999Z` is shown as that moment. Lateness and refusals
  go by the real one.

## When a courier is overdue

A courier is overdue once their `heading` stop is unreported **more than 30 minutes** after it should have
been finished. That's counted from `sets_off_at`, with the drive by the current legs, any wait for the
window, and the work there. Finishing that stop ends it, and a slower leg can. Setting off, repeating an
earlier report, a handover and a swap don't.

Meanwhile their route takes no job. Its obstacle is `courier_overdue`, and confirming or moving a job onto
it gets 409 `courier_overdue`. Only `no_courier` comes before that. Everything else works as usual.

The service can't know where a van is. One that has broken down is still offered jobs until those 30
minutes are up, or for as long as it has no stop to head for, and one that's only slow to report gets none.

## Looking after the server

### Memory and speed

All of the data is in memory. The largest, 500 open routes of 400 stops, needs more than 300 MB, and the
server has peaked at 500 MB with it. When memory is short, a repeated idempotency key may get 409
`already_done` in place of its reply.

At that size, asking for a proposal or a move takes one to three seconds, and confirming takes milliseconds. A
batch of legs that moves every courier's wait takes about half of the second that a change is allowed.

### Backups and upgrades

**A partial copy of the data folder can look whole.** The server takes a journal that's cut short for an
interrupted write, and starts without the changes that are missing.

This version opens the data that earlier ones saved, but **take a backup before you upgrade.** You can't
go back without one to a version from before couriers could wait, or to one in which the legs to finished
stops counted against a new capacity. In data from before couriers could wait, a stop that's fixed when
this version first starts stays fixed, and a route that hasn't started gets its wait then.

### If no trusted admin can log in

1. Stop the server. Start it on the same data with a new `ADMIN_PASSWORD`, and an `ADMIN_NAME` that no user
   has, which adds that admin. An old name won't do: it's neither enabled nor given the new password.
2. Log in, find the admins in `GET /users`, and disable each that you don't trust, and anyone they added.

Any admin can disable the new one too. So until you're done, use a `HOST` and `PORT` that only you can reach.

## How sure each rule is

What's *proved* holds for every input, up to [where the proofs stop](#where-the-proofs-stop). A rule that's
proved *of every change* also binds any request that's added later (src/promises.stet). One that's *checked*
is tried on each change as the server runs, and a change that breaks it isn't saved. What's *only tested* has
been tried on examples. The whole server is also compared with a plain model, on random days
(src/model.tests).

| Rule in NOTES.md | How sure it is |
|-|-|
| 1. The cheapest position is offered. | It's proved of the function that makes a proposal. |
| 2. No vehicle is overloaded. | It's proved of every change. That a route has its vehicle's capacity is checked too. |
| 3. No job that's added or taken off breaks a promise. | It's proved of every change, and checked. That goes by the legs of that moment, so a slower road or a slow courier can still make a stop late. |
| 4. A confirmed job is on exactly one route. | It's proved of every change, and checked. So is that the job keeps its load and its windows, and isn't deleted. |
| 5. Fixed stops stay as they are. | It's proved of every change, if the clock isn't set back. That they don't move is checked too. |
| 6. A courier has only their own routes. | It's proved of asking for one route and of reporting, and who reports is checked too. The list of routes is only tested, and nothing checks what a reply's timing gives away. |
| 7. A crash loses nothing that was confirmed. | It's only tested. |
| 8. No vehicle or courier has two open routes. | Both are checked. For a vehicle, it's proved of every change too. |
| 9. An overdue courier gets no job. | It's proved of every change and of a proposal, and checked. |
| 10. One admin is always left. | It's checked that an admin isn't disabled after their own change. Admins who disable each other at once are only tested. |

Of the other rules in NOTES.md, those on windows, a route's end, late routes, missing legs, costs and
expected times are part of the definitions that the proofs use. What a confirmation checks and when a
report is accepted are proved as below. The rest are at most tested, and no test here covers running out
of memory or how long a reply is kept.

### What the proofs say

A stop is *fixed* once it's finished, or its courier is heading for it. A position is *feasible* if it
moves no fixed stop, uses only supplied legs, never overloads the vehicle, and meets the route's end and
the window of every stop that isn't fixed. src/feasibility.stet and src/timetable.stet have the exact
definitions.

Besides the table, it's proved of **every change** that it removes no route, closes none with an
unfinished stop, swaps only an open route's vehicle, keeps the courier in a swap, and finishes at most a
route's next stop. A waiting courier's departure is worked out afresh whenever their stops or their next
drive change, so no job, finished stop or travel time ties them to a stop that they'd have to wait at. A
departure that needed no wait, or was early, holds whatever the clock says.

These are proved of **the function that answers each request:**

- **A proposal** is feasible, has the pickup first, and adds the cost that it says. No feasible position is
  cheaper on any open route that isn't full and has a courier who isn't overdue, and it's null only if there's
  no such position. With `?route=`, that's said of just that route. A tie goes to the lowest route id, and
  then as above. A move's proposal is the cheapest in the same way among the other routes, is only for a job
  that could be withdrawn, and has the right `saved_cost`.
- **A confirmation** is accepted exactly when the job is waiting, the route has a courier, and that route
  would still propose the same. It puts the job on that route, changes no other, and doesn't delay a
  `heading` stop.
- **A withdrawal** takes off just the job's stops, and leaves it waiting. **A move** does that and then
  confirms, and is accepted only if `from_route`, `saved_cost` and the proposal are still right.
- **A report** is accepted only from the route's courier, for the next stop or a finished one. Once the
  shift has started, one for the next stop always is, and fixes it. A repeat changes nothing, and setting
  off finishes no stop.
- **A swap** of an open route is accepted if the vehicle is set up, is free and can hold the rest of the
  load. It changes no other route, and naming the route's own vehicle changes nothing. **A new capacity**
  is saved unless the vehicle's open route has more than that still to carry.
- **A route is shown** with its own vehicle, capacity, stops, loads and statuses, and with times and
  lateness as above. A courier who asks for one, or reports on one, gets the same answer whatever other
  couriers' routes hold, and whether or not they exist. A handler can look inside a stored route only
  through one function, which gives a courier only their own.

Three things are proved only of **the code that edits one route,** and it's only tested that the request
calls it and saves its answer. A job's stops go in at the proposed indexes, and the others keep their
order. A report is refused until the route has started. A job can be taken off unless it's under way, or
the rest of the route would lack a leg or break a promise.

### Where the proofs stop

They trust the store, sign-in and the clock, and say nothing of a call that panics. So a request that's
"accepted" above can still be refused by a full store, or by a check. A change counts from when it's
checked, and not from when its saving ends. For rules 2, 4 and 8, the proof is that they hold of an empty
store, and that no change breaks them. Data that an earlier version saved is outside that proof, though it
had to pass the checks.

Two more rules are only checked. Jobs keep their order on a route. Only the right user edits vehicles, legs,
jobs and routes, or swaps a vehicle, though the server itself reviews departures as it starts.

These are **only tested:**

- Reading a request and the clock, and writing JSON. That includes saving a job, a leg, a vehicle or a
  route as it was sent, and answering about the job or the route that was asked for.
- Who may call each request, who may disable whom, whether a courier's account can drive, and that a route
  belongs to the courier who was last named for it. Only a report and a swap are proved to leave that
  alone.
- That a vehicle is free once its route is closed or swapped, and that the route opened first has the
  lowest id.
- The reason why a job doesn't fit, which refusal a request gets, and their order. That includes that a
  withdrawal or a move is refused for no other reason, and that naming a route's own vehicle succeeds.
- That confirmations, withdrawals, moves, swaps, reports and handovers survive crashes, full disks and
  retries, and that a courier's repeats don't make the store grow.
- Races. The tests try some pairs of those requests, or one of them against a closing, a new route, a new
  capacity or a deletion, but they don't try every pair.
- That a restart changes no wait, and that old data opens with its fixed stops fixed, shows what was late, and
  takes moves, swaps and new capacities (src/old_data.tests).
