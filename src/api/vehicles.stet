// Setting up vehicles.
import json { Json }
import server/http { Request, Response }
import server/verbs { Verbs }
import /src/access { Manager }
import /src/state { database }
import /src/vehicle { Load, Vehicle, VehicleName }

pub fn add_routes(edit router: http.Router<Text>) { router.write("PUT /vehicles/:name", set_up) }

data VehicleInput is Json { capacity: Load }
data VehicleView is Json { name: Text, capacity: Int }

fn set_up(manager: Manager, request: Request, name: VehicleName, input: VehicleInput) -> Response {
  database.write(request, manager.caller, (state, _) => {
    state.vehicles.put(name, Vehicle { capacity: input.capacity })
    http.json_of(200, VehicleView { name, capacity: input.capacity })
  })
}
