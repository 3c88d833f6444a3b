// Full downloads, as a phone sees them. light_downloads.tests and due.tests have the rest of these
// routes.
import server/scenarios { kill, start }
import ./scenes {
  add_patrol, back_up, has_more, is_fresh, log_in, next_updates, nine_on, places, report_row,
  require_checks, restore, seen_on, set_gap, siak, states, upload, wide_siak, with_server,
  with_wide_district,
}

with scenarios

test "a patrol downloads just what has changed in its district, even after a crash" {
  with_server(() => {
    (ani, _) = add_patrol("ani", "siak", siak)
    upload(ani, [
      seen_on(0, 0, 5, "burning"),
      seen_on(9, 9, 5, "clear"),
      seen_on(10, 0, 5, "burning"),
    ])
    first = ani.get("/updates")
    expect places(first).sorted() == [(0, 0), (9, 9)]
    expect is_fresh(first) and not has_more(first)

    kill()
    start([])

    // The first changes nothing.
    upload(ani, [seen_on(0, 0, 1, "clear"), seen_on(5, 5, 1, "smoldering")])
    second = next_updates(ani, first)
    expect places(second) == [(5, 5)] and not is_fresh(second)
    expect places(next_updates(ani, second)) == []
  })
}

test "a square that changes between two pages is sent again" {
  with_server(() => {
    (ani, _) = add_patrol("ani", "siak", siak)
    for x in [0, 2, 4] { upload(ani, [seen_on(x, 0, 1, "burning")]) }
    first = ani.get("/updates?limit=2")
    expect places(first) == [(0, 0), (2, 0)] and has_more(first)
    upload(ani, [seen_on(0, 0, 2, "clear")])
    expect places(next_updates(ani, first)) == [(4, 0), (0, 0)]
  })
}

test "a square is sent again when a join over the border renames its fire, or the policy ends it" {
  with_server(() => {
    (ani, _) = add_patrol("ani", "siak", siak)
    upload(ani, [9, 11, 12].map(x => seen_on(x, 0, 1, "burning")) + [seen_on(9, 0, 2, "clear")])
    first = ani.get("/updates")
    upload(ani, [seen_on(10, 0, 1, "burning")])
    second = next_updates(ani, first)
    expect first.int_at("squares.0.fire.id") == 2 and second.int_at("squares.0.fire.id") == 1

    _ = log_in("dewi").patch("/policy", `{"required_checks":1}`)
    expect next_updates(ani, second).text_at("squares.0.state") == "out"
  })
}

test "a patrol starts afresh when it's moved, its district is redrawn, or its cursor is damaged" {
  with_server(() => {
    (ani, id) = add_patrol("ani", "siak", siak)
    dewi = log_in("dewi")
    _ = dewi.put("/districts/dumai", `{"min_x":10,"min_y":0,"max_x":19,"max_y":9}`)
    upload(ani, [0, 10, 20].map(x => seen_on(x, 0, 1, "clear")))
    in_siak = ani.get("/updates")

    _ = dewi.put("/patrols/{id}/district", `{"district":"dumai"}`)
    moved = next_updates(ani, in_siak)
    expect places(moved) == [(10, 0)] and is_fresh(moved)

    _ = dewi.put("/districts/dumai", `{"min_x":10,"min_y":0,"max_x":29,"max_y":9}`)
    redrawn = next_updates(ani, moved)
    expect places(redrawn) == [(10, 0), (20, 0)] and is_fresh(redrawn)
    for cursor in ["3", "{redrawn.text_at("cursor")}0", "{redrawn.text_at("cursor")}x"] {
      expect ani.get("/updates?cursor={cursor}").body == redrawn.body
    }
  })
}

test "after a restore, a patrol that was ahead of the backup starts afresh, and sees new fires" {
  with_server(() => {
    (ani, _) = add_patrol("ani", "siak", siak)
    upload(ani, [seen_on(1, 1, 1, "clear")])
    behind = ani.get("/updates")
    backup = back_up()
    upload(ani, [3, 4, 5].map(x => seen_on(x, 0, 1, "clear")))
    ahead = next_updates(ani, behind)

    restore(backup)
    upload(ani, [seen_on(1, 1, 2, "burning")])
    upload(ani, [20, 21, 22].map(x => seen_on(x, 0, 1, "clear")))
    afresh = next_updates(ani, ahead)
    expect places(afresh) == [(1, 1)] and afresh.text_at("squares.0.state") == "burning"
    expect is_fresh(afresh)

    resumed = next_updates(ani, behind)
    expect places(resumed) == [(1, 1)] and not is_fresh(resumed)
  })
}

test "a restore doesn't hide a square that a half-finished download had yet to reach" {
  with_server(() => {
    (ani, _) = add_patrol("ani", "siak", siak)
    for x in [0, 2, 4] { upload(ani, [seen_on(x, 0, 1, "burning")]) }
    backup = back_up()
    upload(ani, [seen_on(0, 0, 2, "clear")])
    first = ani.get("/updates?limit=1")
    expect places(first) == [(2, 0)]

    restore(backup)
    expect places(next_updates(ani, first)) == [(0, 0), (2, 0), (4, 0)]
  })
}

test "a commander has to name a district" {
  with_server(() => {
    _ = add_patrol("ani", "siak", siak)
    dewi = log_in("dewi")
    expect dewi.get("/updates").status() == 400
    expect dewi.get("/updates?district=dumai").status() == 404
    expect dewi.get("/updates?district=siak").text_at("district.name") == "siak"
  })
}

test "a policy sends a cooling square again just if it changes the square's plan" {
  with_server(() => {
    (ani, _) = add_patrol("ani", "siak", siak)
    dewi = log_in("dewi")
    upload(
      ani,
      [0, 2].map(x => seen_on(x, 0, 1, "burning")) + [2, 4].map(x => seen_on(x, 0, 2, "clear")),
    )
    first = ani.get("/updates")
    require_checks(dewi, 4)
    expect places(next_updates(ani, first)) == []

    set_gap(dewi, 72)
    second = next_updates(ani, first)
    expect places(second) == [(2, 0)]
    expect second.text_at("squares.0.next_check_at") == nine_on(5)
    expect dewi.patch("/policy", `{"check_gap_hours":72,"revisit_hours":1}`).status() == 200
    expect places(next_updates(ani, second)) == []
  })
}

test "a full cursor that's cut short between two pages skips nothing" {
  with_wide_district(ani => {
    report_row(ani, 0, 40, 1, "burning")
    first = ani.get("/updates")
    report_row(ani, 0, 40, 2, "clear")
    second = ani.get("/updates?limit=25&cursor={first.text_at("cursor")}")
    expect states(second) == List.filled(25, "out")
    expect states(next_updates(ani, second)) == List.filled(15, "out")

    cursor = second.text_at("cursor")
    for length in 0..cursor.size {
      expect states(ani.get("/updates?cursor={cursor[..length]}")) == List.filled(40, "out")
    }
  })
}

test "a patrol that names another district gets that one, and starts afresh" {
  with_wide_district(ani => {
    _ = log_in("dewi").put("/districts/dumai", `{"min_x":5,"min_y":0,"max_x":9,"max_y":9}`)
    upload(ani, [1, 7].map(x => seen_on(x, 0, 1, "burning")))
    own = ani.get("/updates")
    expect places(own) == [(1, 0), (7, 0)]

    other = ani.get("/updates?district=dumai&cursor={own.text_at("cursor")}")
    expect places(other) == [(7, 0)] and is_fresh(other)
    expect other.text_at("district.name") == "dumai"
    expect places(ani.get("/due?district=dumai"), "places") == [(7, 0)]
  })
}

test "a patrol starts afresh even if its district is drawn again with the same edges" {
  with_wide_district(ani => {
    upload(ani, [1, 7].map(x => seen_on(x, 0, 1, "burning")))
    first = ani.get("/updates")
    expect log_in("dewi").put("/districts/siak", wide_siak).status() == 200
    second = next_updates(ani, first)
    expect places(second) == [(1, 0), (7, 0)] and is_fresh(second)
  })
}

test "squares that go out are listed last of an upload's, and first of a policy's" {
  with_wide_district(ani => {
    upload(ani, [0, 2, 4].map(x => seen_on(x, 0, 1, "burning")))
    first = ani.get("/updates")
    upload(ani, [seen_on(0, 0, 2, "clear"), seen_on(2, 0, 2, "smoldering")])
    expect places(next_updates(ani, first)) == [(2, 0), (0, 0)]

    // The gap changes the count of (0,0), which stays out, and the policy puts (4,0) out.
    dewi = log_in("dewi")
    upload(ani, [seen_on(0, 0, 3, "clear")])
    require_checks(dewi, 2)
    upload(ani, [seen_on(4, 0, 2, "clear")])
    second = ani.get("/updates")
    expect dewi.patch("/policy", `{"required_checks":1,"check_gap_hours":48}`).status() == 200
    expect places(next_updates(ani, second)) == [(4, 0), (0, 0)]
  })
}

test "a change lists the squares that go out, then those that split off, join and catch" {
  with_wide_district(ani => {
    upload(ani, [3, 4, 5, 6, 7, 9, 10, 12].map(x => seen_on(x, 0, 1, "burning")))
    first = ani.get("/updates")
    upload(ani, [seen_on(11, 0, 2, "burning"), seen_on(6, 0, 2, "clear")])
    expect places(next_updates(ani, first)) == [(6, 0), (7, 0), (12, 0), (11, 0)]
  })
}
