import server/scenarios { anonymous }
import /src/scenes { log_in, with_server }

test "a vehicle needs a token and a capacity above zero" with scenarios {
  with_server(() => {
    root = log_in("root")
    expect root.put("/vehicles/van", `{"capacity":10}`).body == `{"name":"van","capacity":10}`
    expect root.put("/vehicles/van", `{"capacity":0}`).status() == 400
    expect anonymous().put("/vehicles/van", `{"capacity":10}`).status() == 401
  })
}
