# Pickup insertion dispatcher

An HTTP service that slots new jobs into live courier routes, at the cheapest position that respects
each vehicle's capacity and every promised time window. NOTES.md has the rules, and the choices made
where SPEC.md is silent.

## Running it

    stet build
    ADMIN_NAME=root ADMIN_PASSWORD='a long password' tmp/main

It listens on 127.0.0.1:8080 (`HOST`, `PORT`), and saves to data/ (`DATA`). The first start makes
that admin, who adds everyone else. In another shell, with curl, jq and GNU date:

```sh
call() { curl -s -X "$1" "127.0.0.1:8080$2" ${token:+-H "Authorization: Bearer $token"} --json "$3"; }
hours() { date -u -d "$1 hours" +%FT%TZ; }
token=$(call POST /login '{"name": "root", "password": "a long password"}' | jq -r .token)

# Set up a courier, a vehicle and the roads, and open a route.
cat=$(call POST /users '{"name": "cat", "password": "another password", "role": "courier"}' | jq -r .id)
call PUT /vehicles/van '{"capacity": 10}'
call POST /legs '{"legs": [{"from": "depot", "to": "mill", "seconds": 600, "cost": 300},
                           {"from": "mill", "to": "bakery", "seconds": 900, "cost": 450}]}'
route=$(call POST /routes '{"vehicle": "van", "courier": "'$cat'", "start_location": "depot",
  "starts_at": "'$(hours 0)'", "ends_at": "'$(hours 8)'"}' | jq -r .id)

# Enter a job, ask where it goes, and confirm that.
window='"opens": "'$(hours 0)'", "closes": "'$(hours 2)'", "service_seconds": 300'
job=$(call POST /jobs '{"load": 4, "pickup": {"location": "mill", '"$window"'},
  "delivery": {"location": "bakery", '"$window"'}}' | jq -r .id)
proposal=$(call GET /jobs/$job/proposal | jq -c .proposal)  # Its added_cost is 750.
call POST /jobs/$job/confirm "$proposal" | jq .stops

# The courier reports the pickup.
token=$(call POST /login '{"name": "cat", "password": "another password"}' | jq -r .token)
call POST /routes/$route/finish '{"job": "'$job'", "kind": "pickup"}' | jq '.stops[].status'
```

## The API

The roles are `courier`, `dispatcher`, `manager` and `admin`. Each may do what those before it may,
except report stops.

| Request | Who | What it does |
|-|-|-|
| `POST /login` | anyone | Takes `name` and `password`, and returns a bearer `token` |
| `POST /logout`, `POST /password` | any user | The second takes `old_password` and `password` |
| `POST /users` | manager | Takes `name`, `password` and a `role` up to the caller's own |
| `POST /users/:id/disable`, `/enable` | manager | For a user whose role is below the caller's |
| `PUT /vehicles/:name` | manager | Sets its `capacity` |
| `POST /legs` | manager | Adds or replaces one-way legs |
| `GET /users`, `/vehicles`, `/legs` | dispatcher | Lists them |
| `POST /jobs` | dispatcher | Enters a job |
| `GET /jobs`, `GET /jobs/:id` | dispatcher | `?is_confirmed=false` lists those that are waiting |
| `DELETE /jobs/:id` | dispatcher | Only until it's confirmed |
| `GET /jobs/:id/proposal` | dispatcher | Tries every open route, or just `?route=ID` |
| `POST /jobs/:id/confirm` | dispatcher | Takes the proposal, and returns the route |
| `POST /routes` | dispatcher | Opens a route |
| `PUT /routes/:id/courier` | dispatcher | Hands it to another `courier` |
| `POST /routes/:id/close` | dispatcher | Once every stop is finished |
| `GET /routes`, `GET /routes/:id` | courier (their own) | The list has open routes, or with `?is_closed=true`, closed ones |
| `POST /routes/:id/finish` | its courier | Takes `job`, and `kind` (`pickup` or `delivery`) |

A proposal has the `route`, the `pickup_index` and `delivery_index` that the two stops would have
among its stops (from 0), and the `added_cost`. It holds no room. Confirming gets 409
`stale_proposal` unless it's still what that route would propose, and you then ask again.

If a job fits nowhere, `proposal` is null, and `obstacles` has a `reason` and a `message` for each
route. The reasons are `closed`, `no_courier`, `route_full`, `vehicle_too_small`, `no_room`,
`route_late`, `missing_leg` (which names one) and `no_time`.

Times are RFC 3339. A list takes `limit` and `cursor`, and returns `items` and the `next` cursor. An
error has an `error` code and a `message`. Send an `Idempotency-Key` header to retry a write safely.
`GET /healthz` says whether the server is ready.

## What's proved, and what isn't

**Proved,** against the plain definition of "feasible" in src/feasibility.stet:

- A route's proposal has the pickup before the delivery, stays within capacity, meets the window of
  each stop that can still move and the route's end, counting waiting and loading, and adds the cost
  that it says. No feasible position on that route is cheaper. An open route that isn't full proposes
  nothing only if no position is feasible.
- Of the routes that are compared, the cheapest proposal is chosen. Gathering the open routes, and
  turning the answer into JSON, are only tested.
- A route accepts a confirmation exactly when it's what the route would propose at that moment. That
  adds just the job's two stops, and moves neither a finished stop nor the one that the courier is
  heading for.
- No route ever has more load on a leg than its capacity, and no edit of a route moves or undoes a
  finished stop.
- A handler can look inside a stored route only through one function, which gives a courier only
  their own. That trusts sign-in.

**Checked on every change,** which is refused if it fails: a route's capacity is its vehicle's; a
confirmed job is on one route, once, and never changes; a new job makes no movable stop late; fixed
stops stay put; only its courier finishes a route's stops; and only the right role edits vehicles,
legs and jobs.

**Only tested:** dispatchers who confirm at the same time, crashes and full disks, who may call each
request, recording when a courier sets off, the times shown for later stops, tie-breaking, and the
reasons why a job doesn't fit.

With 20 routes of 398 stops, a proposal took 50 ms. At the limits, 500 such routes, it took 1.2 s, or
2.5 s to explain a job that fit nowhere, and the server peaked at 500 MB. Confirming took 5 ms.
