import tasks
import server/scenarios
import ./scenes { log_in, seen, state_at, upload, with_server }

with scenarios

test "a new number of checks applies to the whole map at once" {
  with_server(() => {
    dewi = log_in("dewi")
    expect dewi.get("/policy").int_at("required_checks") == 3
    upload(dewi, [0, 1, 2].map(x => seen(x, 0, 1, "burning")))
    upload(dewi, [seen(1, 0, 2, "clear"), seen(1, 0, 3, "clear")])

    expect dewi.patch("/policy", `{"required_checks":2}`).int_at("required_checks") == 2
    expect state_at(dewi, 1, 0) == "out"
    expect dewi.get("/events").text_at("events.0.kind") == "split"

    expect dewi.patch("/policy", `{"required_checks":4}`).status() == 200
    expect state_at(dewi, 1, 0) == "cooling"
    expect dewi.get("/events").text_at("events.0.kind") == "joined"
  })
}

test "the number of checks is from 1 to 100" {
  with_server(() => {
    dewi = log_in("dewi")
    for bad in ["0", "101", "null"] {
      expect dewi.patch("/policy", `{"required_checks":` + bad + "}").status() == 400
    }

    expect dewi.patch("/policy", `{"required_checks":100}`).status() == 200
    expect dewi.patch("/policy", `{}`).int_at("required_checks") == 100
  })
}

test "a check that arrives as the number is raised doesn't put its fire out" {
  with_server(() => {
    dewi = log_in("dewi")
    upload(dewi, [seen(0, 0, 1, "burning"), seen(0, 0, 2, "clear"), seen(0, 0, 3, "clear")])
    _ = simulate(only: [], () => tasks.map_index(2, i => {
      if i == 0 { return upload(dewi, [seen(0, 0, 4, "clear")]) }
      expect dewi.patch("/policy", `{"required_checks":4}`).status() == 200
    }))

    expect state_at(dewi, 0, 0) == "cooling"
    expect dewi.get("/fires?status=active").int_at("fires.size") == 1
  })
}
