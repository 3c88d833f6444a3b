import server/scenarios { anonymous }
import ./scenes { log_in, siak, with_server }

test "a commander draws a district, which has to be a rectangle on the grid" with scenarios {
  with_server(() => {
    commander = log_in("dewi")
    expect commander.put("/districts/siak", siak).json_at("area") == siak
    expect anonymous().put("/districts/siak", siak).status() == 401
    expect commander.put("/districts/Siak", siak).status() == 404
    for bad in [`"min_x":10`, `"min_x":-1`] {
      expect commander.put("/districts/siak", siak.replace(`"min_x":0`, bad)).status() == 400
    }
  })
}
