import server/scenarios { TestClient, kill, start }
import ./main
import ./scenes { log_in, nine_on, seen_on, set_gap, state_at, upload }

// The last release before the five-minute rule saved these files. Its commander, dewi, required one
// check. The patrol ani, of siak, reported (0,0) burning at 09:00 and clear at 09:02 on 1 September
// 2026, so "Ramin 1" went out, and then downloaded the district and got this cursor.
const data_before_five_minute_rule = embed "../test/data_before_five_minute_rule/"

const cursor_before_five_minute_rule =
  "0664766d794ea87f8ddc0e59804751a20664766d79c3d83e05b4171c6e3d396d-4"

// The last release before the gap saved these. Ani reported (1,1) burning at 09:00 on 1 September
// 2026 and clear a day later, and then got this cursor.
const data_before_gap = embed "../test/data_before_gap/"
const cursor_before_gap = "066477653eb858eac73abce8fe352f69066477653f25b800c1b4bf837e5949a1-3"

// The data is on the disk from the outset, where a power failure can't undo putting it there.
fn with_data(files: [(Str, [u8])], scene: fn()) {
  paths = files.map(((name, _)) => "old/{name}")
  scenarios.run(
    main.main,
    files: List.filled_by(paths.size, i => (paths[i][..], files[i].1)),
    scene,
  )
}

// A scene can't check a real password's hash, so this adds the commander budi.
fn deploy() {
  start(["DATA=old", "COMMANDER_NAME=budi", "COMMANDER_PASSWORD=budi password"])
}

fn log_in_as_ani() -> TestClient {
  budi = log_in("budi")
  id = budi.get("/patrols").text_at("patrols.0.id")
  expect budi.put("/patrols/{id}/password", `{"password":"ani password"}`).status() == 204
  log_in("ani")
}

fn expect_rekindled_once(ani: TestClient) {
  expect state_at(ani, 0, 0) == "burning"
  history = ani.get("/events")
  expect history.int_at("events.size") == 3
  expect [0, 1, 2].map(i => history.text_at("events.{i}.kind"))
    == ["rekindled", "went_out", "started"]
  expect history.text_at("events.0.fire.name") == "Ramin 1"
}

test "the first start reopens a square that a fast phone put out, and phones hear of it"
    with scenarios {
  with_data(data_before_five_minute_rule, () => {
    deploy()
    ani = log_in_as_ani()
    expect_rekindled_once(ani)
    updates = ani.get("/updates?cursor={cursor_before_five_minute_rule}")
    expect updates.json_at("is_fresh_start") == "false" and updates.int_at("squares.size") == 1
    expect updates.text_at("squares.0.state") == "burning"
    expect updates.text_at("due.places.0.fire.name") == "Ramin 1"

    kill()
    start([])
    expect_rekindled_once(ani)
    expect ani.get("/updates?cursor={updates.text_at("cursor")}").int_at("squares.size") == 0
  })
}

test "a commander from before there were ranks has rank 1" with scenarios {
  with_data(data_before_five_minute_rule, () => {
    deploy()
    page = log_in("budi").get("/commanders")
    expect page.text_at("commanders.0.name") == "dewi" and page.int_at("commanders.0.rank") == 1
  })
}

test "whatever fails during the first start, the recount happens once" with scenarios {
  set_time_limit(120s)
  with_data(data_before_five_minute_rule, () => {
    simulate(deploy)
    expect scenarios.stored_rows("events").size == 3

    deploy()  // A start on a full disk may have gone on without adding budi.
    expect_rekindled_once(log_in("budi"))
  })
}

test "saved data starts with no gap, and its cursors still work" with scenarios {
  with_data(data_before_gap, () => {
    deploy()
    ani = log_in_as_ani()
    expect ani.get("/events").int_at("events.size") == 1
    updates = ani.get("/updates?cursor={cursor_before_gap}")
    expect updates.int_at("check_gap_hours") == 0
    expect updates.json_at("is_fresh_start") == "false" and updates.int_at("squares.size") == 0
    expect updates.text_at("due.places.0.due_at") == nine_on(3)
    square = ani.get("/squares/1/1")
    expect square.text_at("next_check_at") == nine_on(2)
    expect square.text_at("earliest_out_at") == nine_on(2)
    expect ani.get("/fires/1").text_at("earliest_out_at") == nine_on(2)

    set_gap(log_in("budi"), 72)
    later = ani.get("/updates?cursor={cursor_before_gap}")
    expect later.text_at("squares.0.next_check_at") == nine_on(5)
    upload(ani, [seen_on(1, 1, 4, "clear")])
    expect ani.get("/squares/1/1").int_at("clear_checks") == 1
  })
}

test "a light phone hears when a square that an earlier release saved goes out" with scenarios {
  with_data(data_before_gap, () => {
    deploy()
    ani = log_in_as_ani()
    first = ani.get("/updates?only=on_fire&cursor={cursor_before_gap}")
    expect first.json_at("is_fresh_start") == "true" and first.int_at("squares.size") == 1
    expect first.text_at("squares.0.state") == "cooling"

    upload(ani, [3, 4].map(day => seen_on(1, 1, day, "clear")))
    kill()
    start([])
    second = ani.get("/updates?only=on_fire&cursor={first.text_at("cursor")}")
    expect second.json_at("is_fresh_start") == "false"
      and second.text_at("squares.0.state") == "out"
    expect ani.get("/updates?only=on_fire").int_at("squares.size") == 0
  })
}
