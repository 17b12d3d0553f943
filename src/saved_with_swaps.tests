// A data folder that a scene wrote while a route still saved where its vehicle took over. It has
// two routes, from 08:00 to 18:00, that each took a load of 9 from A (09:00 to 09:30, with 5
// minutes of loading) to B (09:00 to 22:00). The first was reported at 09:15 and 09:25, and then
// swapped to the vehicle spare, which holds 6. The second was reported at 09:40 and 18:05, and then
// closed.
import server/scenarios { power_loss, start }
import ./scenes { set_clock, signed_in, with_saved_data }

const old_files = embed "saved_with_swaps/"

test "in old data, a route that was swapped opens, and takes a new capacity" with scenarios {
  with_saved_data(old_files, () => {
    set_clock("19:00")
    start([])
    root = signed_in("root")
    swapped = root.get("/routes")
    expect swapped.text_at("items.0.vehicle") == "spare"
    expect swapped.int_at("items.0.stops.0.load_after") == 9

    expect root.put("/vehicles/spare", `{"capacity":4}`).status() == 200
    power_loss()
    start([])
    expect root.get("/routes").body == swapped.body.replace(`"capacity":6`, `"capacity":4`)
  })
}

test "in old data, a route shows which stops were late, and whether it overran" with scenarios {
  with_saved_data(old_files, () => {
    set_clock("19:00")
    start([])
    was_late = each(false, true)
    listed = signed_in("root").get("/routes?is_closed={was_late}")
    expect listed.json_at("items.0.stops.0.is_late") == "{was_late}"
    expect listed.json_at("items.0.stops.1.is_late") == "false"
    expect listed.json_at("items.0.overruns") == "{was_late}"
  })
}
