// Supplying travel times and costs.
import error
import json { Json }
import server/http { Request, Response }
import server/verbs { Verbs }
import /src/access { Dispatcher, Manager }
import /src/state { database }
import /src/travel { Cost, Leg, Location, Seconds }
import ./paging { Listing, Paging }

pub fn add_routes(edit router: http.Router<Text>) {
  router.read("GET /legs", list)

  // A full batch is about 14 MB if the client escapes every character, as JSON allows.
  router.with(http.Options { max_body: 16 << 20, cpu: 2s }, group => {
    group.write("POST /legs", supply)
  })
}

data LegEntry is Json { from: Location, to: Location, seconds: Seconds, cost: Cost }

type LegBatch = List<LegEntry> where it.size <= 10_000
data LegsInput is Json { legs: LegBatch }

fn list(_: Dispatcher, request: Request, paging: Paging) -> Listing<LegEntry> {
  database.read(request, state => {
    legs = state.travel.legs.all()
    page = legs.page<LegEntry>(paging.cursor, paging.limit, ((from, to), leg) => {
      LegEntry { from, to, seconds: leg.seconds, cost: leg.cost }
    })

    Listing { items: page.items, next: page.next }
  })
}

// A slower time is accepted even if it makes a route late, since the road is slower either way.
fn supply(manager: Manager, request: Request, input: LegsInput) -> Response {
  var seen = Set<(Text, Text)>()
  for index, entry in input.legs {
    error.check(entry.from != entry.to, "Leg {index} ends where it starts.", code: "same_location")
    error.check(
      not seen.has((entry.from, entry.to)),
      "Leg {index} is a repeat.",
      code: "repeated_leg",
    )
    seen.add((entry.from, entry.to))
  }

  database.write(request, manager, (state, tx) => {
    for LegEntry { from, to, seconds, cost } in input.legs {
      state.travel.set_leg(from, to, Leg { seconds, cost })
    }

    state.review_departures(tx.now)
    http.empty(204)
  })
}
