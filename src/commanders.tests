import server/scenarios { Reply, checkpoint, kill, start }
import ./scenes { add_patrol, back_up, log_in, siak, start_with_commander, with_server }

with scenarios

// Each commander on a page, as a name and a rank.
fn listed(page: Reply) -> List<Text> {
  List.filled_by(page.int_at("commanders.size"), i => {
    "{page.text_at("commanders.{i}.name")} {page.int_at("commanders.{i}.rank")}"
  })
}

test "a commander's rank is set when they're added, and never changes" {
  with_server(() => {
    (ani, _) = add_patrol("ani", "siak", siak)
    start_with_commander("budi", 100)
    for name in ["dewi", "DEWI", "budi", "ani"] { start_with_commander(name, 7) }
    expect listed(log_in("dewi").get("/commanders")) == ["dewi 1", "budi 100"]
    expect ani.get("/commanders").status() == 403
  })
}

test "commanders are listed in pages, which patrols take no room on" {
  with_server(() => {
    for name in ["budi", "citra"] {
      _ = add_patrol("before-{name}", "siak", siak)
      start_with_commander(name, 2)
    }

    _ = add_patrol("ani", "siak", siak)
    dewi = log_in("dewi")
    first = dewi.get("/commanders?limit=2")
    expect listed(first) == ["dewi 1", "budi 2"]
    rest = dewi.get("/commanders?limit=1&from={first.text_at("next")}")
    expect listed(rest) == ["citra 2"] and rest.json_at("next") == "null"
    for cursor in ["", "zzz", "0", "%21"] {
      expect dewi.get("/commanders?limit=2&from={cursor}").body == first.body
    }

    expect dewi.get("/commanders?limit=0").status() == 400
  })
}

test "a bad rank stops the start, before the data is touched" {
  with_server(() => {
    kill()
    (saved, since) = (back_up(), checkpoint())

    // test/empty_rank.sh has "", which a scene can't set.
    rank = each("0", "101", "chief", "-1", "1.5", " ")
    start(["COMMANDER_NAME=budi", "COMMANDER_PASSWORD=budi password", "COMMANDER_RANK={rank}"])
    expect since.exit_codes() == [2] and since.was_logged("COMMANDER_RANK")
    expect back_up() == saved
  })
}
