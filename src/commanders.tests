import tasks
import server/scenarios { Reply, checkpoint, kill, start }
import ./scenes {
  add_patrol, back_up, log_in, seen_on, siak, start_with_commander, try_login, upload, with_server,
}

with scenarios

// Each commander on a page, as a name and a rank.
fn listed(page: Reply) -> List<Text> {
  List.filled_by(page.int_at("commanders.size"), i => {
    "{page.text_at("commanders.{i}.name")} {page.int_at("commanders.{i}.rank")}"
  })
}

test "a commander's rank is set when they're added, and never changes" {
  with_server(() => {
    (ani, _) = add_patrol("ani", "siak", siak)
    start_with_commander("budi", 100)
    for name in ["dewi", "DEWI", "budi", "ani"] { start_with_commander(name, 7) }
    expect listed(log_in("dewi").get("/commanders")) == ["dewi 1", "budi 100"]
    expect ani.get("/commanders").status() == 403
  })
}

test "commanders are listed in pages, which patrols take no room on" {
  with_server(() => {
    for name in ["budi", "citra"] {
      _ = add_patrol("before-{name}", "siak", siak)
      start_with_commander(name, 2)
    }

    _ = add_patrol("ani", "siak", siak)
    dewi = log_in("dewi")
    first = dewi.get("/commanders?limit=2")
    expect listed(first) == ["dewi 1", "budi 2"]
    rest = dewi.get("/commanders?limit=1&from={first.text_at("next")}")
    expect listed(rest) == ["citra 2"] and rest.json_at("next") == "null"
    for cursor in ["", "zzz", "0", "%21"] {
      expect dewi.get("/commanders?limit=2&from={cursor}").body == first.body
    }

    expect dewi.get("/commanders?limit=0").status() == 400
  })
}

test "a bad rank stops the start, before the data is touched" {
  with_server(() => {
    kill()
    (saved, since) = (back_up(), checkpoint())

    // test/empty_rank.sh has "", which a scene can't set.
    rank = each("0", "101", "chief", "-1", "1.5", " ")
    start(["COMMANDER_NAME=budi", "COMMANDER_PASSWORD=budi password", "COMMANDER_RANK={rank}"])
    expect since.exit_codes() == [2] and since.was_logged("COMMANDER_RANK")
    expect back_up() == saved
  })
}

fn id_of(name: Str) -> Text { try_login(name).text_at("id") }

test "a dismissed commander is shut out for good, and what they did stays" {
  with_server(() => {
    (ani, ani_id) = add_patrol("ani", "siak", siak)
    dewi = log_in("dewi")
    upload(dewi, [seen_on(1, 1, 1, "burning")])
    expect dewi.patch("/policy", `{"required_checks":5}`).status() == 200
    start_with_commander("budi", 2)
    budi = log_in("budi")
    both = budi.get("/commanders")
    expect listed(both) == ["dewi 1", "budi 2"]

    to_dewi = "/commanders/{both.text_at("commanders.0.id")}"
    to_budi = "/commanders/{both.text_at("commanders.1.id")}"
    for (caller, path) in [(dewi, to_budi), (dewi, to_dewi), (budi, to_budi), (ani, to_dewi)] {
      expect caller.delete(path).status() == 403
    }

    for id in [ani_id, "nobody"] { expect budi.delete("/commanders/{id}").status() == 404 }
    expect budi.delete(to_dewi).status() == 204
    expect budi.delete(to_dewi).status() == 404
    expect dewi.get("/policy").status() == 401 and try_login("dewi").status() == 403

    for name in ["dewi", "Dewi"] {
      start_with_commander(name, 3)
      expect dewi.get("/policy").status() == 401 and try_login("dewi").status() == 403
    }

    expect listed(budi.get("/commanders")) == ["budi 2"]
    namesake = `{"name":"dewi","password":"dewi password","district":"siak"}`
    expect budi.post("/patrols", namesake).status() == 409

    expect ani.get("/squares/1/1/observations").text_at("observations.0.reporter") == "dewi"
    updates = ani.get("/updates")
    expect updates.int_at("required_checks") == 5 and updates.text_at("district.name") == "siak"
  })
}

test "a commander dismisses just those of lower rank" {
  with_server(() => {
    (rank, other_rank) = (each(1, 2, 99, 100), each(1, 2, 99, 100))
    start_with_commander("budi", rank)
    start_with_commander("citra", other_rank)
    citra = log_in("citra")
    status = log_in("budi").delete("/commanders/{id_of("citra")}").status()
    expect (status, citra.get("/policy").status())
      == if rank > other_rank { (204, 401) } else { (403, 200) }
  })
}

test "rank decides nothing else" {
  with_server(() => {
    start_with_commander("budi", 100)
    (budi, dewi) = (log_in("budi"), log_in("dewi"))

    // The patrols' routes are no way into a lower rank's account.
    path = "/patrols/{id_of("dewi")}"
    expect budi.put("{path}/password", `{"password":"chosen by budi"}`).status() == 404
    expect budi.delete(path).status() == 404

    for commander in [budi, dewi] {
      expect commander.patch("/policy", `{"required_checks":2}`).status() == 200
      expect commander.put("/districts/siak", siak).status() == 200
    }

    ani = budi.post("/patrols", `{"name":"ani","password":"ani password","district":"siak"}`)
    expect dewi.delete("/patrols/{ani.text_at("id")}").status() == 204
  })
}

test "a commander's requests that race their dismissal are saved before it, or not at all" {
  with_server(() => {
    start_with_commander("budi", 2)
    start_with_commander("citra", 3)
    (budi, citra) = (log_in("budi"), log_in("citra"))
    (dewi_id, budi_id) = (id_of("dewi"), id_of("budi"))
    ((checks, serving), lowered, dismissed) = simulate(
      only: [],
      () => tasks.all(
        () => {
          expect citra.delete("/commanders/{budi_id}").status() == 204
          (citra.get("/policy").int_at("required_checks"), listed(citra.get("/commanders")))
        },
        () => budi.patch("/policy", `{"required_checks":1}`).status(),
        () => budi.delete("/commanders/{dewi_id}").status(),
      ),
    )

    expect (lowered, checks) is (200, 1) | (401, 3)
    expect (dismissed, serving.has("dewi 1")) is (204, false) | (401, true)
  })
}
