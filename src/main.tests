// Tests of all the routes together.
import json
import server/access_test { Customer }
import server/request_search
import server/scenarios { as_user }
import ./scenes {
  add_patrol, log_in, seen_on, siak, start_with_commander, try_login, upload, with_server,
}

// Adds a commander for each customer to dismiss, and one who outranks them.
fn with_commanders(scene: fn()) {
  with_server(() => {
    for name in access_test.names { start_with_commander("{name}-deputy", 1) }
    start_with_commander("chief", 2)
    scene()
  })
}

// Everyone shares one map, so a "customer" here is just a commander with a patrol, and a dismissed
// one of each.
fn set_up_customer(name: Str) -> Customer {
  commander = log_in("chief")
  deputy_login = try_login("{name}-deputy")
  deputy = as_user("{name}-deputy").with_login(deputy_login)
  expect commander.delete("/commanders/{deputy_login.text_at("id")}").status() == 204
  (joined, _) = add_patrol(name, name, siak)
  change = json.object().put("old_password", "{name} password").put("password", "{name} password 2")
  patrol = joined.with_login(joined.put("/password", change.finish()))
  (spare, spare_id) = add_patrol("{name}-spare", name, siak)
  expect commander.delete("/patrols/{spare_id}").status() == 204
  upload(patrol, [seen_on(1, 1, 1, "burning"), seen_on(3, 1, 1, "smoldering")])
  upload(patrol, [
    seen_on(2, 1, 1, "burning"),
    seen_on(2, 1, 2, "clear"),
    seen_on(2, 1, 3, "clear"),
  ])

  Customer {
    people: [patrol],
    staff: [commander],
    staff_only: [
      "PUT /districts/:name*",
      "PATCH /policy",
      "POST /policy/preview",
      "/patrols/*",
      "/commanders/*",
    ],
    refused: [spare, deputy].map(dismissed => (dismissed, "/* except /login /healthz")),
  }
}

test "a patrol is refused by the commanders' routes, and a stranger by all of them" with scenarios {
  set_time_limit(5m)
  access_test.run(with_commanders, set_up_customer, [:shared("/*")])
}

// This sends thousands of generated requests, and fails if one breaks a rule of `State.rules`,
// causes a panic or gets a 500.
test "no sequence of requests breaks a rule" (seed: request_search.Seed) with scenarios {
  set_time_limit(120s)
  request_search.run(with_commanders, seed, set_up_customer)
}
