import tasks
import server/scenarios { TestClient, kill, start }
import ./scenes {
  add_patrol, log_in, places, seen_on, set_gap, siak, state_at, upload, upload_in_turn, with_server,
}

with scenarios

test "a new number of checks applies to the whole map at once" {
  with_server(() => {
    dewi = log_in("dewi")
    expect dewi.get("/policy").int_at("required_checks") == 3
    upload(dewi, [0, 1, 2].map(x => seen_on(x, 0, 1, "burning")))
    upload(dewi, [seen_on(1, 0, 2, "clear"), seen_on(1, 0, 3, "clear")])

    expect dewi.patch("/policy", `{"required_checks":2}`).int_at("required_checks") == 2
    expect state_at(dewi, 1, 0) == "out"
    expect dewi.get("/events").text_at("events.0.kind") == "split"

    expect dewi.patch("/policy", `{"required_checks":4}`).status() == 200
    expect state_at(dewi, 1, 0) == "cooling"
    expect dewi.get("/events").text_at("events.0.kind") == "joined"
  })
}

test "the number of checks is from 1 to 100" {
  with_server(() => {
    dewi = log_in("dewi")
    for bad in ["0", "101", "null"] {
      expect dewi.patch("/policy", `{"required_checks":` + bad + "}").status() == 400
      expect dewi.post("/policy/preview", `{"required_checks":` + bad + "}").status() == 400
    }

    expect dewi.patch("/policy", `{"required_checks":100}`).status() == 200
    expect dewi.patch("/policy", `{}`).int_at("required_checks") == 100
  })
}

test "a check that arrives as the number is raised doesn't put its fire out" {
  with_server(() => {
    dewi = log_in("dewi")
    upload(dewi, [
      seen_on(0, 0, 1, "burning"),
      seen_on(0, 0, 2, "clear"),
      seen_on(0, 0, 3, "clear"),
    ])
    _ = simulate(only: [], () => tasks.map_index(2, i => {
      if i == 0 { return upload(dewi, [seen_on(0, 0, 4, "clear")]) }
      expect dewi.patch("/policy", `{"required_checks":4}`).status() == 200
    }))

    expect state_at(dewi, 0, 0) == "cooling"
    expect dewi.get("/fires?status=active").int_at("fires.size") == 1
  })
}

test "the gap is a whole number from 0 to 720, which only a commander sets or previews" {
  with_server(() => {
    (ani, _) = add_patrol("ani", "siak", siak)
    dewi = log_in("dewi")
    for bad in ["-1", "721", "1.5", "null"] {
      body = `{"check_gap_hours":` + bad + "}"
      for reply in [dewi.patch("/policy", body), dewi.post("/policy/preview", body)] {
        expect reply.status() == 400 and reply.text_at("field") == "check_gap_hours"
      }
    }

    expect ani.patch("/policy", `{"check_gap_hours":1}`).status() == 403
    expect ani.post("/policy/preview", `{"check_gap_hours":1}`).status() == 403
    expect ani.get("/policy").int_at("check_gap_hours") == 0
    set_gap(dewi, 720)
    expect dewi.patch("/policy", `{"required_checks":2}`).int_at("check_gap_hours") == 720
    expect ani.get("/updates").int_at("check_gap_hours") == 720
  })
}

test "a request that sets both the gap and the number of checks is one change" {
  with_server(() => {
    (ani, _) = add_patrol("ani", "siak", siak)
    upload(ani, [seen_on(1, 1, 1, "burning")])
    upload_in_turn(ani, [2, 3, 4].map(day => seen_on(1, 1, day, "clear")))
    expect state_at(ani, 1, 1) == "out"
    (cursor, events) = (ani.get("/updates").text_at("cursor"), ani.get("/events").body)

    both = `{"check_gap_hours":48,"required_checks":2}`
    expect log_in("dewi").patch("/policy", both).status() == 200
    if each(false, true) {
      kill()
      start([])
    }

    expect ani.get("/events").body == events
    updates = ani.get("/updates?cursor={cursor}")
    expect updates.json_at("is_fresh_start") == "false" and updates.int_at("squares.size") == 1
    expect updates.text_at("squares.0.state") == "out"
    expect updates.int_at("squares.0.clear_checks") == 2
  })
}

test "checks that arrive as a gap is set are counted under it" {
  with_server(() => {
    dewi = log_in("dewi")
    upload(dewi, [seen_on(0, 0, 1, "burning")])
    _ = simulate(only: [], () => tasks.map_index(4, i => {
      if i == 3 { set_gap(dewi, 48) } else { upload(dewi, [seen_on(0, 0, i + 2, "clear")]) }
    }))

    square = dewi.get("/squares/0/0")
    expect square.text_at("state") == "cooling" and square.int_at("clear_checks") == 2
    expect dewi.get("/fires?status=active").int_at("fires.size") == 1
  })
}

// The squares that would be reopened, those that would be put out, and the active fires.
fn preview_gap(commander: TestClient, hours: Int) -> List<Int> {
  reply = commander.post("/policy/preview", `{"check_gap_hours":` + "{hours}}")
  expect reply.json_at("policy")
    == `{"required_checks":3,"revisit_hours":24,"check_gap_hours":` + "{hours}}"
  ["squares_reopened", "squares_put_out", "active_fires"].map(name => reply.int_at(name))
}

test "a preview changes nothing, and says what the policy then does" {
  with_server(() => {
    (ani, _) = add_patrol("ani", "siak", siak)
    dewi = log_in("dewi")
    upload(ani, [0, 1, 2].map(x => seen_on(x, 0, 1, "burning")))
    upload_in_turn(ani, [2, 3, 4].map(day => seen_on(1, 0, day, "clear")))
    expect ani.get("/squares/2/0").text_at("fire.name") == "Jelutung 2"
    since = "/updates?cursor={ani.get("/updates").text_at("cursor")}"
    paths = ["/policy", "/events", "/fires", since[..]]
    before = paths.map(path => ani.get(path).body)

    expect preview_gap(dewi, 48) == [1, 0, 1]
    expect paths.map(path => ani.get(path).body) == before
    expect ani.get(since).int_at("squares.size") == 0

    set_gap(dewi, 48)
    expect state_at(ani, 1, 0) == "cooling" and ani.get("/squares/1/0").int_at("clear_checks") == 2
    expect ani.get("/fires/2").text_at("joined_into.name") == "Ramin 1"
    expect ani.get("/fires/1").json_at("earliest_out_at") == "null"
    expect places(ani.get(since)).sorted() == [(1, 0), (2, 0)]
    expect preview_gap(dewi, 24) == [0, 1, 2]
    expect dewi.post("/policy/preview", "\{}").json_at("policy") == dewi.get("/policy").body
  })
}
