import tasks
import server/scenarios { kill, start }
import ./scenes { log_in, seen, upload, with_server }

with scenarios

test "a join and a split are shown on both fires, and outlast a crash" {
  with_server(() => {
    dewi = log_in("dewi")
    upload(dewi, [seen(0, 0, 5, "burning"), seen(2, 2, 5, "burning"), seen(3, 2, 5, "smoldering")])
    upload(dewi, [seen(1, 1, 1, "smoldering")])
    expect dewi.get("/fires/2").body
      == `{"id":2,"name":"Jelutung 2","status":"joined","size":0,"joined_into":{"id":1,"name":"Ramin 1"}}`
    expect dewi.get("/fires/1/squares").int_at("squares.size") == 4

    upload(dewi, [2, 3, 4].map(day => seen(1, 1, day, "clear")))
    kill()
    start([])
    expect dewi.get("/squares/0/0").json_at("fire") == `{"id":3,"name":"Meranti 3"}`
    expect dewi.get("/squares/1/1").json_at("fire") == "null"
    expect dewi.get("/fires").int_at("fires.size") == 3
    active = dewi.get("/fires?status=active")
    expect active.int_at("fires.size") == 2 and active.int_at("fires.0.size") == 2

    history = dewi.get("/fires/1/events")
    expect [0, 1, 2].map(i => history.text_at("events.{i}.kind")) == ["split", "joined", "started"]
    expect history.int_at("events.0.fire.id") == 3 and history.int_at("events.0.other_fire.id") == 1
    expect dewi.get("/fires/2/events").int_at("events.size") == 2
    expect dewi.get("/events").int_at("events.size") == 4
    for path in ["", "/squares", "/events"] { expect dewi.get("/fires/4{path}").status() == 404 }
  })
}

test "a fire is shown as out until it's rekindled" {
  with_server(() => {
    dewi = log_in("dewi")
    upload(dewi, [seen(0, 0, 1, "burning")])
    upload(dewi, [2, 3, 4].map(day => seen(0, 0, day, "clear")))
    out = `{"id":1,"name":"Ramin 1","status":"out","size":0,"joined_into":null}`
    expect dewi.get("/fires/1").body == out
    expect dewi.get("/fires?status=out").json_at("fires") == "[{out}]"

    upload(dewi, [seen(0, 0, 5, "smoldering")])
    expect dewi.get("/fires/1").text_at("status") == "active"
    expect dewi.get("/fires?status=out").json_at("fires") == "[]"
    history = dewi.get("/fires/1/events")
    expect [0, 1].map(i => history.text_at("events.{i}.kind")) == ["rekindled", "went_out"]
  })
}

test "patrols that upload parts of one fire at the same time end up with one fire" {
  with_server(() => {
    dewi = log_in("dewi")
    _ = simulate(only: [], () => tasks.map_index(4, x => upload(dewi, [seen(x, 0, 1, "burning")])))
    active = dewi.get("/fires?status=active")
    expect active.int_at("fires.size") == 1 and active.int_at("fires.0.size") == 4
  })
}
