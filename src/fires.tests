import tasks
import server/scenarios { TestClient, kill, start }
import ./scenes {
  back_up, log_in, nine_on, report_row, require_checks, restore, seen_on, set_gap, state_at,
  try_upload, upload, upload_in_turn, with_server, with_wide_district,
}

with scenarios

test "a join and a split are shown on both fires, and outlast a crash" {
  with_server(() => {
    dewi = log_in("dewi")
    upload(dewi, [
      seen_on(0, 0, 5, "burning"),
      seen_on(2, 2, 5, "burning"),
      seen_on(3, 2, 5, "smoldering"),
    ])
    upload(dewi, [seen_on(1, 1, 1, "smoldering")])
    expect dewi.get("/fires/2").body
      == `{"id":2,"name":"Jelutung 2","status":"joined","size":0,"joined_into":{"id":1,"name":"Ramin 1"},"earliest_out_at":null}`
    expect dewi.get("/fires/1/squares").int_at("squares.size") == 4

    upload(dewi, [2, 3, 4].map(day => seen_on(1, 1, day, "clear")))
    kill()
    start([])
    expect dewi.get("/squares/0/0").json_at("fire") == `{"id":3,"name":"Meranti 3"}`
    expect dewi.get("/squares/1/1").json_at("fire") == "null"
    expect dewi.get("/fires").int_at("fires.size") == 3
    active = dewi.get("/fires?status=active")
    expect active.int_at("fires.size") == 2 and active.int_at("fires.0.size") == 2

    history = dewi.get("/fires/1/events")
    expect [0, 1, 2].map(i => history.text_at("events.{i}.kind")) == ["split", "joined", "started"]
    expect history.int_at("events.0.fire.id") == 3 and history.int_at("events.0.other_fire.id") == 1
    expect dewi.get("/fires/2/events").int_at("events.size") == 2
    expect dewi.get("/events").int_at("events.size") == 4
    for path in ["", "/squares", "/events"] { expect dewi.get("/fires/4{path}").status() == 404 }
  })
}

test "a fire is shown as out until it's rekindled" {
  with_server(() => {
    dewi = log_in("dewi")
    upload(dewi, [seen_on(0, 0, 1, "burning")])
    upload(dewi, [2, 3, 4].map(day => seen_on(0, 0, day, "clear")))
    out =
      `{"id":1,"name":"Ramin 1","status":"out","size":0,"joined_into":null,"earliest_out_at":null}`
    expect dewi.get("/fires/1").body == out
    expect dewi.get("/fires?status=out").json_at("fires") == "[{out}]"

    upload(dewi, [seen_on(0, 0, 5, "smoldering")])
    expect dewi.get("/fires/1").text_at("status") == "active"
    expect dewi.get("/fires?status=out").json_at("fires") == "[]"
    history = dewi.get("/fires/1/events")
    expect [0, 1].map(i => history.text_at("events.{i}.kind")) == ["rekindled", "went_out"]
  })
}

// Every event in words, oldest first.
fn history_in_words(client: TestClient) -> List<Text> {
  reply = client.get("/events")
  List
    .filled_by(reply.int_at("events.size"), i => {
      words = "{reply.text_at("events.{i}.fire.name")} {reply.text_at("events.{i}.kind")}"
      if reply.json_at("events.{i}.other_fire") == "null" { return words }
      "{words} {reply.text_at("events.{i}.other_fire.name")}"
    })
    .reversed()
}

test "a fire that's out joins the active one that takes over its ground" {
  with_server(() => {
    dewi = log_in("dewi")
    require_checks(dewi, 1)
    upload_in_turn(dewi, [
      seen_on(0, 0, 1, "burning"),
      seen_on(2, 0, 1, "burning"),
      seen_on(2, 0, 2, "clear"),
    ])
    upload_in_turn(dewi, [seen_on(1, 0, 2, "burning"), seen_on(2, 0, 3, "smoldering")])
    expect history_in_words(dewi) == [
      "Ramin 1 started",
      "Jelutung 2 started",
      "Jelutung 2 went_out",
      "Jelutung 2 joined Ramin 1",
    ]
    expect dewi.get("/fires/2").text_at("status") == "joined"
    expect dewi.get("/fires/2").text_at("joined_into.name") == "Ramin 1"
    expect dewi.get("/fires/1").int_at("size") == 3
  })
}

test "a fire keeps its name if its last square goes out as its old ground catches" {
  with_server(() => {
    dewi = log_in("dewi")
    require_checks(dewi, 1)
    upload(dewi, [0, 1, 2, 3].map(x => seen_on(x, 0, 1, "burning")))
    upload(dewi, [0, 1, 2].map(x => seen_on(x, 0, 2, "clear")))
    upload(dewi, [seen_on(3, 0, 3, "clear"), seen_on(0, 0, 3, "smoldering")])
    fires = dewi.get("/fires")
    expect fires.int_at("fires.size") == 1 and fires.text_at("fires.0.status") == "active"
    expect fires.int_at("fires.0.size") == 1
    expect dewi.get("/squares/0/0").text_at("fire.name") == "Ramin 1"
    expect history_in_words(dewi) == ["Ramin 1 started"]
  })
}

test "when a policy reopens two fires as one, the younger joins the older" {
  with_server(() => {
    dewi = log_in("dewi")
    require_checks(dewi, 1)
    upload_in_turn(dewi, [
      seen_on(0, 0, 1, "burning"),
      seen_on(0, 0, 2, "clear"),
      seen_on(1, 0, 2, "burning"),
      seen_on(1, 0, 3, "clear"),
    ])
    expect dewi.get("/fires?status=out").int_at("fires.size") == 2

    require_checks(dewi, 2)
    expect history_in_words(dewi)[4..] == ["Ramin 1 rekindled", "Jelutung 2 joined Ramin 1"]
    expect dewi.get("/fires/1").int_at("size") == 2
  })
}

test "patrols that upload parts of one fire at the same time end up with one fire" {
  with_server(() => {
    dewi = log_in("dewi")
    _ = simulate(only: [], () => tasks.map_index(4, x => upload(dewi, [
      seen_on(x, 0, 1, "burning"),
    ])))
    active = dewi.get("/fires?status=active")
    expect active.int_at("fires.size") == 1 and active.int_at("fires.0.size") == 4
  })
}

test "a fire can be out when its slowest square can, once they're all cooling" {
  with_server(() => {
    dewi = log_in("dewi")
    set_gap(dewi, 72)
    upload(dewi, [0, 1, 2].map(x => seen_on(x, 0, 1, "burning")))
    upload_in_turn(dewi, [
      seen_on(0, 0, 2, "clear"),
      seen_on(0, 0, 9, "clear"),
      seen_on(1, 0, 3, "clear"),
    ])
    expect dewi.get("/fires/1").json_at("earliest_out_at") == "null"

    // The square with the most checks is the slowest, and then one that was checked earlier is.
    upload(dewi, [seen_on(2, 0, 5, "clear")])
    expect dewi.get("/fires/1").text_at("earliest_out_at") == nine_on(12)
    upload_in_turn(dewi, [seen_on(1, 0, 6, "smoldering"), seen_on(1, 0, 7, "clear")])
    expect dewi.get("/fires").text_at("fires.0.earliest_out_at") == nine_on(13)
  })
}

test "ground that burns and goes out in one upload has no fire, until a policy reopens it" {
  with_wide_district(ani => {
    upload(ani, [seen_on(0, 0, 1, "burning"), seen_on(0, 0, 2, "clear")])
    expect state_at(ani, 0, 0) == "out"
    expect ani.get("/fires").int_at("fires.size") == 0 and history_in_words(ani) == []

    require_checks(log_in("dewi"), 2)
    expect state_at(ani, 0, 0) == "cooling" and history_in_words(ani) == ["Ramin 1 started"]
  })
}

test "a piece that split off in an earlier upload has a size when it joins another fire" {
  with_wide_district(ani => {
    report_row(ani, 0, 7, 1, "burning")
    upload_in_turn(ani, [
      seen_on(8, 0, 1, "burning"),
      seen_on(3, 0, 2, "clear"),
      seen_on(7, 0, 2, "burning"),
    ])

    expect history_in_words(ani) == [
      "Ramin 1 started",
      "Jelutung 2 started",
      "Meranti 3 split Ramin 1",
      "Jelutung 2 joined Meranti 3",
    ]
    expect [1, 3].map(id => ani.get("/fires/{id}").int_at("size")) == [3, 5]
  })
}

test "after a restore, a lost fire's name is given out again, and its upload can be resent" {
  with_wide_district(ani => {
    (kept, lost) = (seen_on(0, 0, 1, "burning"), seen_on(5, 0, 1, "burning"))
    upload(ani, [kept])
    backup = back_up()
    upload(ani, [lost])
    expect ani.get("/squares/5/0").text_at("fire.name") == "Jelutung 2"

    restore(backup)
    expect state_at(ani, 5, 0) == "unvisited"
    upload(ani, [seen_on(9, 0, 1, "burning")])
    expect ani.get("/squares/9/0").text_at("fire.name") == "Jelutung 2"
    expect try_upload(ani, [kept, lost]).body == `{"added":1,"already_known":1}`
    expect ani.get("/squares/5/0").text_at("fire.name") == "Meranti 3"
  })
}
