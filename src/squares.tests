import json { Json }
import tasks
import server/scenarios { TestClient }
import ./scenes {
  add_patrol, log_in, nine_on, observation, read_pages, require_checks, seen_at, seen_on, set_gap,
  siak, state_at, try_upload, upload, upload_in_turn, with_server,
}

with scenarios

test "a square goes out after three checks, and a late report of smoke reopens it" {
  with_server(() => {
    dewi = log_in("dewi")
    upload(dewi, [seen_on(4, 5, 6, "clear"), seen_on(4, 5, 2, "clear")])
    expect state_at(dewi, 4, 5) == "clear"
    upload(dewi, [seen_on(4, 5, 1, "burning")])
    expect state_at(dewi, 4, 5) == "cooling"
    upload(dewi, [seen_on(4, 5, 4, "clear")])
    expect state_at(dewi, 4, 5) == "out"

    upload(dewi, [seen_on(4, 5, 5, "smoldering")])
    square = dewi.get("/squares/4/5")
    expect square.text_at("state") == "cooling" and square.int_at("clear_checks") == 1
    expect square.text_at("last_burning_at") == nine_on(5)
    expect square.text_at("last_seen_at") == nine_on(6)
    expect state_at(dewi, 5, 4) == "unvisited"

    first = dewi.get("/squares/4/5/observations?limit=2")
    expect first.text_at("observations.1.finding") == "smoldering"
    expect first.text_at("observations.1.reporter") == "dewi"
    rest = dewi.get("/squares/4/5/observations?from={first.text_at("next")}")
    expect rest.int_at("observations.size") == 3
  })
}

test "a check from a fast phone doesn't hide flames, whichever arrives first" {
  with_server(() => {
    dewi = log_in("dewi")
    require_checks(dewi, 1)
    reports = [seen_at(1, 1, "01T09:04:00", "clear"), seen_at(1, 1, "01T09:00:00", "burning")]
    first = each(0, 1)
    upload(dewi, [reports[first]])
    upload(dewi, [reports[1 - first]])

    square = dewi.get("/squares/1/1")
    expect square.text_at("state") == "burning" and square.text_at("fire.name") == "Ramin 1"
    expect square.int_at("clear_checks") == 0
    expect square.text_at("last_seen_at") == "2026-09-01T09:04:00.000Z"
    expect dewi.get("/squares/1/1/observations").int_at("observations.size") == 2
  })
}

test "a check counts once it's more than five minutes after the last sign" {
  with_server(() => {
    (ani, _) = add_patrol("ani", "siak", siak)
    upload(ani, [seen_at(1, 1, "01T09:00:00", "smoldering")])
    upload(ani, [seen_at(1, 1, "01T09:05:00", "clear")])
    expect state_at(ani, 1, 1) == "smoldering"
    expect ani.get("/squares/1/1").int_at("clear_checks") == 0
    expect ani.get("/due").int_at("places.0.checks_needed") == 3

    upload(ani, [seen_at(1, 1, "01T09:05:01", "clear")])
    expect state_at(ani, 1, 1) == "cooling"
    expect ani.get("/squares/1/1").int_at("clear_checks") == 1
  })
}

test "a check that's sent again counts once, even in another time zone" {
  with_server(() => {
    dewi = log_in("dewi")
    check = seen_on(0, 0, 2, "clear")
    upload(dewi, [seen_on(0, 0, 1, "burning"), check, check])
    receipt = try_upload(dewi, [observation(0, 0, "2026-09-02T16:00:00+07:00", "clear")])
    expect receipt.body == `{"added":0,"already_known":1}`
    expect dewi.get("/squares/0/0").int_at("clear_checks") == 1
  })
}

// A scene starts at 09:00 on 1 March 2027.
test "an upload with a bad observation is refused whole, and names it" {
  with_server(() => {
    dewi = log_in("dewi")
    good = seen_on(0, 0, 1, "clear")
    for (bad, field) in [
      (observation(0, 0, "2027-03-01T09:06:00Z", "clear"), "seen_at"),
      (observation(0, 0, "1989-12-31T08:00:00Z", "clear"), "seen_at"),
      (observation(0, 0, "0000-01-01T00:00:00+23:59", "clear"), "seen_at"),
      (observation(0, 0, "2027-02-01", "clear"), "seen_at"),
      (seen_on(1_000_000, 0, 1, "clear"), "x"),
      (seen_on(0, -1, 1, "clear"), "y"),
      (seen_on(0, 0, 1, "out"), "finding"),
    ] {
      reply = try_upload(dewi, [good, bad])
      expect reply.status() == 400 and reply.text_at("field") == "observations[1].{field}"
    }

    expect try_upload(dewi, List.filled(1_001, good)).status() == 400
    expect state_at(dewi, 0, 0) == "unvisited"

    // a clock that's a little fast
    upload(dewi, [observation(0, 0, "2027-03-01T09:04:00Z", "clear")])
    upload(dewi, [observation(0, 0, "1990-01-01T08:00:00Z", "clear")])
  })
}

test "whatever fails, an acknowledged upload is kept, and a retry doesn't count twice" {
  with_server(() => {
    dewi = log_in("dewi")
    upload(dewi, [seen_on(0, 0, 1, "burning")])
    replies =
      simulate(() => tasks.map_index(3, i => try_upload(dewi, [seen_on(0, 0, i + 2, "clear")])))

    saved = dewi.get("/squares/0/0/observations")
    for i, reply in replies {
      if reply.end is :status(200) { expect saved.contains(nine_on(i + 2)) }
    }

    checks = saved.int_at("observations.size") - 1
    expect dewi.get("/squares/0/0").int_at("clear_checks") == checks

    for i in 0..3 { upload(dewi, [seen_on(0, 0, i + 2, "clear")]) }
    expect dewi.get("/squares/0/0").int_at("clear_checks") == 3
  })
}

fn with_gap_of_three_days(scene: fn(TestClient)) {
  with_server(() => {
    (ani, _) = add_patrol("ani", "siak", siak)
    set_gap(log_in("dewi"), 72)
    scene(ani)
  })
}

// (1,1) is cooling with this many checks, and a plan for these days.
fn expect_cooling(client: TestClient, checks: Int, next_check: Int, earliest_out: Int) {
  square = client.get("/squares/1/1")
  expect square.text_at("state") == "cooling" and square.int_at("clear_checks") == checks
  expect square.text_at("next_check_at") == nine_on(next_check)
  expect square.text_at("earliest_out_at") == nine_on(earliest_out)
}

data ListedReport is Json { seen_at: Text, counts: Bool }

// The times of the observations of (1,1) that count, newest first. Each is read on its own page.
fn counted_times(client: TestClient) -> List<Text> {
  reports = read_pages<ListedReport>(client, "/squares/1/1/observations", "observations", limit: 1)
  reports.filter(it => it.counts).map(it => it.seen_at)
}

test "three checks in one visit count as one" {
  with_gap_of_three_days(ani => {
    upload(ani, [seen_on(1, 1, 1, "smoldering")])
    upload_in_turn(ani, [0, 1, 2].map(minute => seen_at(1, 1, "02T09:0{minute}:00", "clear")))
    expect_cooling(ani, 1, 5, 8)
    expect ani.get("/squares/1/1").text_at("last_seen_at") == "2026-09-02T09:02:00.000Z"
    expect ani.get("/squares/1/1/observations").int_at("observations.size") == 4
    expect counted_times(ani) == [nine_on(2)]
    first = ani.get("/updates")
    expect first.text_at("due.places.0.due_at") == nine_on(5)
    expect first.int_at("due.places.0.checks_needed") == 2
    expect ani.get("/fires/1").text_at("earliest_out_at") == nine_on(8)

    require_checks(log_in("dewi"), 4)
    second = ani.get("/updates?cursor={first.text_at("cursor")}")
    expect second.json_at("is_fresh_start") == "false" and second.int_at("squares.size") == 1
    expect second.text_at("squares.0.earliest_out_at") == nine_on(11)
  })
}

test "a check counts from the very end of the gap, in either order" {
  with_gap_of_three_days(ani => {
    reports = [
      seen_on(1, 1, 1, "smoldering"),
      seen_on(1, 1, 2, "clear"),
      seen_at(1, 1, "05T08:59:59", "clear"),
      seen_on(1, 1, 5, "clear"),
      seen_on(1, 1, 8, "clear"),
    ]

    if each(false, true) {
      upload_in_turn(ani, reports.reversed())
    } else {
      upload_in_turn(ani, reports[..3])
      expect_cooling(ani, 1, 5, 8)
      expect ani.get("/due").text_at("places.0.due_at") == nine_on(5)
      upload(ani, [reports[3]])
      expect_cooling(ani, 2, 8, 8)
      upload(ani, [reports[4]])
      fire = ani.get("/fires/1")
      expect fire.text_at("status") == "out" and fire.json_at("earliest_out_at") == "null"
    }

    expect ani.get("/squares/1/1").body
      == `{"x":1,"y":1,"state":"out","fire":null,"last_seen_at":"2026-09-08T09:00:00.000Z",`
        + `"last_burning_at":"2026-09-01T09:00:00.000Z","clear_checks":3,`
        + `"next_check_at":null,"earliest_out_at":null}`
  })
}

test "a late upload changes which checks count" {
  with_gap_of_three_days(ani => {
    upload(ani, [seen_on(1, 1, 1, "smoldering")])
    upload_in_turn(ani, [4, 7].map(day => seen_on(1, 1, day, "clear")))
    expect_cooling(ani, 2, 10, 10)

    upload_in_turn(ani, [2, 5].map(day => seen_on(1, 1, day, "clear")))
    expect_cooling(ani, 2, 8, 8)
    expect counted_times(ani) == [nine_on(5), nine_on(2)]

    upload(ani, [seen_on(1, 1, 6, "smoldering")])
    expect_cooling(ani, 1, 10, 13)
    expect counted_times(ani) == [nine_on(7)]
  })
}

test "every check counts on ground that has never burned" {
  with_gap_of_three_days(ani => {
    upload(ani, [1, 2].map(day => seen_on(1, 1, day, "clear")))
    expect counted_times(ani) == [nine_on(2), nine_on(1)]
  })
}
