// The places that are due for another look, as a phone sees them.
import json { Json }
import server/scenarios { TestClient, wait }
import ./scenes {
  add_patrol, log_in, next_updates, nine_on, observation, places, read_pages, seen_at, seen_on,
  set_gap, siak, upload, upload_in_turn, with_server,
}

with scenarios

test "the district's squares that aren't out yet are due, longest overdue first" {
  with_server(() => {
    (ani, _) = add_patrol("ani", "siak", siak)
    upload(ani, [0, 2, 4, 10].map(x => seen_on(x, 0, 1, "burning")) + [seen_on(6, 0, 1, "clear")])
    upload(ani, [2, 3, 4].map(day => seen_on(4, 0, day, "clear")) + [seen_on(0, 0, 9, "clear")])
    expect places(ani.get("/updates"), "due.places") == [(2, 0), (0, 0)]

    first = ani.get("/updates?limit=1")
    rest = ani.get("/due?from={first.text_at("due.next")}")
    expect places(rest, "places") == [(0, 0)] and rest.json_at("next") == "null"
    expect rest.text_at("places.0.due_at") == nine_on(10)
    expect rest.int_at("places.0.checks_needed") == 2
  })
}

test "a place falls due by the time that it was seen, though nothing has changed" {
  with_server(() => {
    (ani, _) = add_patrol("ani", "siak", siak)
    dewi = log_in("dewi")
    _ = dewi.patch("/policy", `{"revisit_hours":26}`)
    upload(ani, [observation(3, 0, "{Clock.now() - 25h}", "smoldering")])
    first = ani.get("/updates")
    expect places(first, "due.places") == []

    wait(1h)
    later = next_updates(ani, first)
    expect places(later) == [] and places(later, "due.places") == [(3, 0)]

    _ = dewi.patch("/policy", `{"revisit_hours":48}`)
    expect places(dewi.get("/due?district=siak"), "places") == []
  })
}

data ListedPlace is Json { x: Int, due_at: Text }

// The x and the due time of each due place.
fn due_times(client: TestClient, limit: Int) -> List<(Int, Text)> {
  read_pages<ListedPlace>(client, "/due", "places", limit).map(it => (it.x, it.due_at))
}

test "a cooling square waits for the gap if that's longer, in one list with the burning ones" {
  with_server(() => {
    (ani, _) = add_patrol("ani", "siak", `{"min_x":0,"min_y":0,"max_x":20,"max_y":20}`)
    dewi = log_in("dewi")
    set_gap(dewi, 72)
    upload_in_turn(ani, [
      seen_on(0, 0, 1, "burning"),
      seen_on(0, 0, 2, "clear"),
      seen_on(5, 0, 3, "burning"),
      seen_on(9, 9, 1, "clear"),
      seen_at(9, 9, "01T09:01:00", "clear"),
      observation(20, 20, "{Clock.now() - 96h}", "burning"),
      observation(20, 20, "{Clock.now() - 48h}", "clear"),
    ])

    limit = each(1, 500)
    expect due_times(ani, limit) == [(5, nine_on(4)), (0, nine_on(5))]
    unburned = ani.get("/squares/9/9")
    expect unburned.text_at("state") == "clear" and unburned.int_at("clear_checks") == 2

    expect dewi.patch("/policy", `{"revisit_hours":120}`).status() == 200
    expect due_times(ani, limit) == [(0, nine_on(7)), (5, nine_on(8))]
    due = ani.get("/due")
    expect due.text_at("places.0.next_check_at") == nine_on(5)
    expect due.json_at("places.1.next_check_at") == "null"
    expect due.json_at("places.1.earliest_out_at") == "null"
  })
}

test "no due place is skipped if the wait changes between pages, or `from` is damaged" {
  with_server(() => {
    (ani, _) = add_patrol("ani", "siak", siak)
    dewi = log_in("dewi")
    expect dewi.patch("/policy", `{"revisit_hours":240,"check_gap_hours":72}`).status() == 200
    upload(ani, [
      seen_on(0, 0, 1, "burning"),
      seen_on(2, 0, 1, "burning"),
      seen_on(2, 0, 2, "clear"),
    ])
    upload(ani, [seen_on(4, 0, 3, "burning")])
    first = ani.get("/due?limit=1")
    expect places(first, "places") == [(0, 0)]

    expect dewi.patch("/policy", `{"revisit_hours":1}`).status() == 200
    expect places(ani.get("/due?from={first.text_at("next")}"), "places") == [(4, 0), (2, 0)]

    // The first is one that the release before the gap gave out.
    for from in ["DIpv6qcGWmgkwSQAgKCg", ".", "1_2", "9000000000000000000_0_0.1_0_-1"] {
      expect places(ani.get("/due?from={from}"), "places") == [(0, 0), (4, 0), (2, 0)]
    }
  })
}
