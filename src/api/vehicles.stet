// Setting up vehicles.
import json { Json }
import server/http { Request, Response }
import server/private_rows { Private }
import server/verbs { Verbs }
import /src/access { Dispatcher, Manager }
import /src/state { database }
import /src/vehicle { Load, Vehicle, VehicleName }
import ./paging { Listing, Paging }
import ./refusals

pub fn add_routes(edit router: http.Router<Text>) {
  router.read("GET /vehicles", list)
  router.write("PUT /vehicles/:name", set_up)
}

data VehicleInput is Json { capacity: Load }
data VehicleView is Json { name: Text, capacity: Int }

fn list(_: Dispatcher, request: Request, paging: Paging) -> Listing<VehicleView> {
  database.read(request, state => {
    page = state.vehicles.all().page<VehicleView>(paging.cursor, paging.limit, (name, vehicle) => {
      VehicleView { name, capacity: vehicle.capacity }
    })

    Listing { items: page.items, next: page.next }
  })
}

fn set_up(manager: Manager, request: Request, name: VehicleName, input: VehicleInput) -> Response {
  database.write(request, manager, (state, _) => {
    if state.routes.find(it => it.busy_vehicle, name) is some((id, _)) {
      var (courier, route) = access.find_route(state, http.caller_of_staff(manager), id)
      route.set_capacity(input.capacity) catch why { fail refusals.to_error(why) }
      state.routes.put(id, Private(courier, route))
    }

    state.vehicles.put(name, Vehicle { capacity: input.capacity })
    http.json_of(200, VehicleView { name, capacity: input.capacity })
  })
}
