// Entering jobs. dispatch.stet puts them on routes.
import error
import json { Json }
import server/http { Created, Reply, Request, Response }
import server/verbs { Verbs }
import /src/access { Dispatcher }
import /src/job { Job, Visit }
import /src/state { database, Order }
import /src/vehicle { Load }
import ./paging { Listing, PageSize }

pub fn add_routes(edit router: http.Router<Text>) {
  router.write("POST /jobs", enter)
  router.read("GET /jobs", list)
  router.read("GET /jobs/:id", show)
  router.write("DELETE /jobs/:id", delete)
}

data JobView { id: Text, load: Int, pickup: Visit, delivery: Visit, route: Text? }
JobView is Json { writes_null = true }

fn view(id: Str, order: Order) -> JobView {
  Job { load, pickup, delivery } = order.job
  JobView { id, load, pickup, delivery, route: order.route }
}

data NewJob is Json { load: Load, pickup: Visit, delivery: Visit }

fn enter(dispatcher: Dispatcher, request: Request, new: NewJob) -> Response {
  error.check(
    new.pickup.opens <= new.delivery.closes,
    "The delivery's window closes before the pickup's opens.",
    code: "delivery_before_pickup",
  )

  database.write(request, dispatcher.caller, (state, tx) => {
    id = tx.new_id()
    order = Order { job: Job { load: new.load, pickup: new.pickup, delivery: new.delivery } }
    state.orders.insert(id, order)
    Created(view(id, order)).respond()
  })
}

data JobFilter is http.Query {
  is_confirmed: Bool? = none,
  cursor: Text = "",
  limit: PageSize = 100,
}

fn list(_: Dispatcher, request: Request, filter: JobFilter) -> Listing<JobView> {
  database.read(request, state => {
    page = if filter.is_confirmed is some(is_confirmed) {
      matching = state.orders.all_with_key(it => it.is_confirmed, is_confirmed)
      matching.page<JobView>(filter.cursor, filter.limit, (id, order) => view(id, order))
    } else {
      state.orders.all().page<JobView>(filter.cursor, filter.limit, (id, order) => view(id, order))
    }

    Listing { items: page.items, next: page.next }
  })
}

fn show(_: Dispatcher, id: Str) -> JobView {
  view(id, error.found(database.state().orders.get(id)))
}

fn delete(dispatcher: Dispatcher, request: Request, id: Str) -> Response {
  database.write(request, dispatcher.caller, (state, _) => {
    _ = state.unconfirmed_job(id)
    state.orders.remove(id)
    http.empty(204)
  })
}
