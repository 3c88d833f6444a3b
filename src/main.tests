// Tests of all the routes together.
import server/access_test { Customer }
import server/request_search
import server/scenarios
import ./scenes { log_in, seen, siak, upload, with_server }

fn set_up_customer(name: Str) -> Customer {
  commander = log_in("dewi")
  _ = commander.put("/districts/{name}", siak)
  upload(commander, [seen(1, 1, 1, "burning"), seen(3, 1, 1, "smoldering")])
  Customer { people: [commander] }
}

// This sends thousands of generated requests, and fails if one breaks a rule in state.stet, causes
// a panic or gets a 500.
test "no sequence of requests breaks a rule" (seed: request_search.Seed) with scenarios {
  request_search.run(with_server, seed, set_up_customer)
}
