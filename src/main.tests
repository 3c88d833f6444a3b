// These tests run the real server on a simulated network, disk and clock.
import server/access_test { Customer }
import server/request_search
import server/scenarios { TestClient, anonymous, as_user, kill, start }

fn with_server(scene: fn()) {
  settings = ["COMMANDER_NAME=dewi", "COMMANDER_PASSWORD=dewi password"]
  scenarios.run(main, settings: settings, scene)
}

fn log_in(name: Str) -> TestClient {
  as_user(name)
    .with_login(anonymous().post("/login", "name={name}&password={name}+password", :form))
}

const siak = `{"min_x":0,"min_y":0,"max_x":9,"max_y":9}`

test "a commander draws a district, which has to be a rectangle on the grid" with scenarios {
  with_server(() => {
    commander = log_in("dewi")
    expect commander.put("/districts/siak", siak).json_at("area") == siak
    expect anonymous().put("/districts/siak", siak).status() == 401
    expect commander.put("/districts/Siak", siak).status() == 404
    for bad in [`"min_x":10`, `"min_x":-1`] {
      expect commander.put("/districts/siak", siak.replace(`"min_x":0`, bad)).status() == 400
    }
  })
}

fn set_up_customer(name: Str) -> Customer {
  commander = log_in("dewi")
  _ = commander.put("/districts/{name}", siak)
  Customer { people: [commander] }
}

// This sends thousands of generated requests, and fails if one breaks a rule in state.stet, causes
// a panic or gets a 500.
test "no sequence of requests breaks a rule" (seed: request_search.Seed) with scenarios {
  request_search.run(with_server, seed, set_up_customer)
}
