// Light downloads, as a phone sees them.
import server/scenarios { Reply, TestClient, kill, start }
import ./scenes {
  add_patrol, has_more, is_fresh, log_in, next_updates, places, report_row, require_checks, seen_on,
  states, upload, upload_in_turn, with_server, with_wide_district,
}

with scenarios

fn light(client: TestClient, query: Str = "") -> Reply {
  client.get("/updates?only=on_fire&{query}")
}

fn next_light(client: TestClient, last: Reply, limit: Int = 500) -> Reply {
  light(client, "limit={limit}&cursor={last.text_at("cursor")}")
}

// Gives the scene a patrol whose district has clear ground, a fire that's out, and two that aren't.
fn with_mixed_ground(scene: fn(TestClient)) {
  with_server(() => {
    (ani, _) = add_patrol("ani", "siak", `{"min_x":0,"min_y":0,"max_x":99,"max_y":99}`)
    upload_in_turn(ani, [
      seen_on(9, 9, 1, "clear"),
      seen_on(1, 1, 1, "burning"),
      seen_on(5, 5, 1, "burning"),
      seen_on(5, 5, 2, "clear"),
      seen_on(5, 5, 3, "clear"),
      seen_on(5, 5, 4, "clear"),
      seen_on(2, 1, 1, "smoldering"),
      seen_on(7, 0, 1, "burning"),
      seen_on(7, 0, 2, "clear"),
      seen_on(200, 200, 1, "burning"),
      seen_on(8, 8, 1, "clear"),
    ])

    scene(ani)
  })
}

test "a light download is a full one without the ground that's clear or out" {
  with_mixed_ground(ani => {
    (first, full) = (light(ani), ani.get("/updates"))
    expect places(first) == [(1, 1), (2, 1), (7, 0)]
    expect states(first) == ["burning in Ramin 1", "smoldering in Ramin 1", "cooling in Meranti 3"]
    expect is_fresh(first) and not has_more(first)
    expect places(first, "due.places") == [(1, 1), (2, 1), (7, 0)]
    expect places(full) == [(9, 9), (1, 1), (5, 5), (2, 1), (7, 0), (8, 8)]
    for i, at in [1, 3, 4] {
      expect first.json_at("squares.{i}") == full.json_at("squares.{at}")
    }

    for field in ["district", "required_checks", "check_gap_hours", "due"] {
      expect first.json_at(field) == full.json_at(field)
    }
  })
}

test "squares that a light download leaves out don't use up its limit" {
  with_mixed_ground(ani => {
    first = light(ani, "limit=1")
    second = next_light(ani, first, 1)
    third = next_light(ani, second, 1)
    expect places(first) == [(1, 1)] and is_fresh(first) and has_more(first)
    expect places(second) == [(2, 1)] and not is_fresh(second) and has_more(second)
    expect places(third) == [(7, 0)] and not is_fresh(third) and not has_more(third)

    whole = light(ani, "limit=3")
    expect places(whole) == [(1, 1), (2, 1), (7, 0)] and not has_more(whole)
  })
}

test "a light cursor brings changes to what's on fire, and outlasts a restart" {
  with_mixed_ground(ani => {
    first = light(ani)
    upload_in_turn(ani, [seen_on(20, 20, 2, "clear"), seen_on(9, 9, 2, "clear")])
    second = next_light(ani, first)
    expect places(second) == [] and not is_fresh(second)

    upload(ani, [seen_on(1, 1, 2, "clear")])
    third = next_light(ani, second)
    expect places(third) == [(1, 1)] and states(third) == ["cooling in Ramin 1"]
    expect third.int_at("squares.0.clear_checks") == 1

    kill()
    start([])
    fourth = next_light(ani, third)
    expect places(fourth) == [] and not is_fresh(fourth)
  })
}

test "a light cursor brings ground that catches, whether it was out or clear" {
  with_mixed_ground(ani => {
    first = light(ani)
    upload_in_turn(ani, [seen_on(5, 5, 5, "smoldering"), seen_on(9, 9, 5, "burning")])
    second = next_light(ani, first)
    expect places(second) == [(5, 5), (9, 9)]
    expect states(second) == ["smoldering in Jelutung 2", "burning in Pulai 5"]
  })
}

test "a light cursor brings a square that a policy reopens" {
  with_mixed_ground(ani => {
    first = light(ani)
    require_checks(log_in("dewi"), 4)
    second = next_light(ani, first)
    expect places(second) == [(5, 5)] and states(second) == ["cooling in Jelutung 2"]
    expect second.int_at("squares.0.clear_checks") == 3 and second.int_at("required_checks") == 4
  })
}

test "a light download starts afresh when its district is drawn again" {
  with_mixed_ground(ani => {
    first = light(ani)
    _ = log_in("dewi").put("/districts/siak", `{"min_x":2,"min_y":0,"max_x":99,"max_y":99}`)
    second = next_light(ani, first)
    expect places(second) == [(2, 1), (7, 0)] and is_fresh(second)
  })
}

test "a commander's light download of a district with no fire is empty" {
  with_mixed_ground(_ => {
    dewi = log_in("dewi")
    _ = dewi.put("/districts/dumai", `{"min_x":5,"min_y":5,"max_x":9,"max_y":9}`)
    reply = light(dewi, "district=dumai")
    expect places(reply) == [] and places(reply, "due.places") == [] and not has_more(reply)
    expect places(dewi.get("/updates?district=dumai")) == [(9, 9), (5, 5), (8, 8)]
  })
}

test "`only` is on_fire or blank" {
  with_mixed_ground(ani => {
    for value in ["burning", "ON_FIRE", "on_fire,out", "on-fire", "0"] {
      refused = ani.get("/updates?only={value}")
      expect refused.status() == 400 and refused.text_at("field") == "only"
    }

    expect ani.get("/updates?only=").body == ani.get("/updates").body
  })
}

fn put_out(client: TestClient, x: Int, y: Int) {
  upload(client, [6, 7, 8].map(day => seen_on(x, y, day, "clear")))
}

test "a phone with a light copy hears once that one of its squares has gone out" {
  with_mixed_ground(ani => {
    first = light(ani)
    if each(true, false) { put_out(ani, 7, 0) } else { require_checks(log_in("dewi"), 1) }
    second = next_light(ani, first)
    expect places(second) == [(7, 0)] and not is_fresh(second)
    expect second.text_at("squares.0.state") == "out"
    expect second.json_at("squares.0") == ani.get("/squares/7/0").body

    upload(ani, [seen_on(7, 0, 9, "clear")])
    expect places(next_light(ani, second)) == []
  })
}

test "between pages, a square that goes out is sent, and one that was already out isn't" {
  with_mixed_ground(ani => {
    first = light(ani, "limit=1")
    put_out(ani, 5, 5)
    put_out(ani, 1, 1)
    second = next_light(ani, first, 1)
    third = next_light(ani, second, 1)
    fourth = next_light(ani, third, 1)
    expect places(first) + places(second) + places(third) == [(1, 1), (2, 1), (7, 0)]
    expect places(fourth) == [(1, 1)] and not has_more(fourth)
    expect fourth.text_at("squares.0.state") == "out"
  })
}

test "a square that goes out isn't missed if another check moves it to a later page" {
  with_mixed_ground(ani => {
    first = light(ani)
    put_out(ani, 1, 1)
    upload_in_turn(ani, [seen_on(2, 1, 2, "burning"), seen_on(1, 1, 9, "clear")])
    second = next_light(ani, first, 1)
    expect places(second) == [(2, 1)] and has_more(second)
    expect places(next_light(ani, second, 1)) == [(1, 1)]
  })
}

test "ground that catches and goes out between two light downloads isn't sent" {
  with_mixed_ground(ani => {
    first = light(ani)
    upload_in_turn(ani, [seen_on(5, 5, 5, "burning"), seen_on(9, 9, 5, "burning")])
    upload_in_turn(ani, [seen_on(1, 1, 5, "burning"), seen_on(2, 1, 5, "burning")])
    put_out(ani, 5, 5)
    put_out(ani, 9, 9)
    second = next_light(ani, first, 1)
    third = next_light(ani, second, 1)
    expect places(second) + places(third) == [(1, 1), (2, 1)] and not has_more(third)
  })
}

test "a download starts afresh from the other kind's cursor, or a damaged one" {
  with_mixed_ground(ani => {
    (first, full) = (light(ani), ani.get("/updates"))
    expect next_light(ani, full).body == first.body
    expect next_updates(ani, first).body == full.body
    expect next_updates(ani, light(ani, "limit=1")).body == full.body
    for damage in ["1", "_", "x_", "999_", "1_999", "1_1_1"] {
      expect light(ani, "cursor={first.text_at("cursor")}{damage}").body == first.body
    }

    for damage in ["999", "_", "_1_1", "_x__1", "_999__1", "_1_999_1", "_1_1_x", "_1_1_1_1"] {
      cursor = first.text_at("cursor").replace("_end", "{damage}_end")
      expect light(ani, "cursor={cursor}").body == first.body
    }
  })
}

test "an earlier release's light cursor starts afresh, since it may have been cut short" {
  with_mixed_ground(ani => {
    (first, full) = (light(ani), ani.get("/updates"))
    for ending in ["_", "_1_", "_1_1"] {
      cursor = "{full.text_at("cursor")}{ending}"
      expect light(ani, "cursor={cursor}").body == first.body
      expect ani.get("/updates?cursor={cursor}").body == full.body
    }
  })
}

test "a light cursor that's cut short between two pages starts afresh" {
  with_wide_district(ani => {
    report_row(ani, 0, 40, 1, "burning")
    first = light(ani)
    report_row(ani, 0, 40, 2, "clear")
    second = next_light(ani, first, 25)
    expect states(second) == List.filled(25, "out") and has_more(second)
    third = next_light(ani, second, 25)
    expect states(third) == List.filled(15, "out") and not is_fresh(third)

    cursor = second.text_at("cursor")
    for length in 0..cursor.size {
      cut = light(ani, "limit=25&cursor={cursor[..length]}")
      expect is_fresh(cut) and places(cut) == []
    }
  })
}

// Follows a light cursor to its end, and returns the pages.
fn light_pages(client: TestClient, last: Reply, limit: Int = 500) -> List<Reply> {
  var pages: List<Reply> = [next_light(client, last, limit)]
  while has_more(pages[pages.size - 1]) {
    pages.push(next_light(client, pages[pages.size - 1], limit))
  }

  pages
}

test "a light cursor brings 500 squares that are out, and starts afresh rather than bring 501" {
  with_wide_district(ani => {
    report_row(ani, 0, 501, 1, "burning")
    report_row(ani, 5, 1, 1, "burning")
    first = light(ani, "limit=1000")
    report_row(ani, 0, 500, 2, "clear")
    second = next_light(ani, first)
    expect states(second) == List.filled(500, "out")
    expect not is_fresh(second) and not has_more(second)

    upload(ani, [seen_on(500, 0, 2, "clear")])
    for limit in [1, 500, 5_000] {
      afresh = next_light(ani, first, limit)
      expect places(afresh) == [(0, 5)] and is_fresh(afresh) and not has_more(afresh)
    }
  })
}

test "a light cursor brings as many squares that are out as its own district has on fire" {
  with_wide_district(ani => {
    for (y, length) in [(0, 600), (5, 600), (2_000, 1_000)] {
      report_row(ani, y, length, 1, "burning")
    }

    first = light(ani, "limit=5000")
    report_row(ani, 0, 600, 2, "clear")
    followed = light_pages(ani, first)
    expect followed.flat_map(states) == List.filled(600, "out") and not followed.any(is_fresh)

    upload(ani, [seen_on(599, 5, 2, "clear")])
    afresh = light_pages(ani, first)
    expect afresh.map(is_fresh) == [true, false]
    expect afresh.flat_map(page => places(page)) == List.filled_by(599, x => (Int(x), 5))
  })
}

test "a light download starts afresh at a later page, if a policy puts out too many meanwhile" {
  with_wide_district(ani => {
    dewi = log_in("dewi")
    require_checks(dewi, 2)
    for (y, length) in [(0, 700), (5, 500)] { report_row(ani, y, length, 1, "burning") }
    first = light(ani, "limit=5000")
    report_row(ani, 0, 700, 2, "clear")
    report_row(ani, 5, 500, 2, "smoldering")
    second = next_light(ani, first, 1)
    expect has_more(second) and not is_fresh(second)

    require_checks(dewi, 1)
    third = next_light(ani, second)
    expect is_fresh(third) and states(third) == List.filled(500, "smoldering in Jelutung 2")
  })
}

// A cursor says when its download began, but not when each page was sent.
test "ground that burns between two pages is listed as out if a later page has passed its start" {
  with_mixed_ground(ani => {
    first = light(ani, "limit=2")
    upload_in_turn(ani, [seen_on(9, 9, 5, "burning"), seen_on(1, 1, 5, "burning")])
    put_out(ani, 9, 9)
    second = next_light(ani, first, 1)
    expect places(second) == [(7, 0)]
    expect places(next_light(ani, second)) == [(1, 1), (9, 9)]
  })
}
