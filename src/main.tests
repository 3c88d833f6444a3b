// Tests of all the routes together.
import json
import server/access_test { Customer }
import server/request_search
import server/scenarios
import ./scenes { add_patrol, log_in, seen, siak, upload, with_server }

// Everyone shares one map, so a "customer" here is just a commander with a patrol, and a dismissed
// one.
fn set_up_customer(name: Str) -> Customer {
  commander = log_in("dewi")
  (joined, _) = add_patrol(name, name, siak)
  change = json.object().put("old_password", "{name} password").put("password", "{name} password 2")
  patrol = joined.with_login(joined.put("/password", change.finish()))
  (spare, spare_id) = add_patrol("{name}-spare", name, siak)
  expect commander.delete("/patrols/{spare_id}").status() == 204
  upload(patrol, [seen(1, 1, 1, "burning"), seen(3, 1, 1, "smoldering")])
  upload(patrol, [seen(2, 1, 1, "burning"), seen(2, 1, 2, "clear"), seen(2, 1, 3, "clear")])

  Customer {
    people: [patrol],
    staff: [commander],
    staff_only: ["PUT /districts/:name*", "PATCH /policy", "/patrols/*", "/commanders/*"],
    refused: [(spare, "/* except /login /healthz")],
  }
}

test "a patrol is refused by the commanders' routes, and a stranger by all of them" with scenarios {
  set_time_limit(5m)
  access_test.run(with_server, set_up_customer, [:shared("/*")])
}

// This sends thousands of generated requests, and fails if one breaks a rule in state.stet, causes
// a panic or gets a 500.
test "no sequence of requests breaks a rule" (seed: request_search.Seed) with scenarios {
  set_time_limit(120s)
  request_search.run(with_server, seed, set_up_customer)
}
