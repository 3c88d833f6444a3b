// One upload splits a fire of 1,001,001 squares, and joins the piece to another fire.
import json { Json }
import web
import ../test/driver { active_fires, Fire, report }

data Label is Json { name: Text }
data Event is Json { fire: Label, kind: Text, other_fire: Label? }
data Events is Json { events: List<Event> }

fn time_upload(api: web.Client, findings: [((Int, Int), Str)], day: Int) -> Duration {
  began = Clock.monotonic()
  driver.upload(api, findings, day)
  Clock.monotonic() - began
}

fn main() {
  server = driver.start()
  api = driver.log_in("dewi")
  driver.require_checks(api, 1)
  report(api, driver.rectangle(1_002, 1_000).filter(((x, y)) => x != 501 or y == 0), 1, "burning")
  report(api, [(1_003, 0)], 1, "burning")

  together = time_upload(api, [((501, 0), "clear"), ((1_002, 0), "burning")], 2)
  if active_fires(api) != [Fire { id: 1, size: 501_000 }, Fire { id: 2, size: 500_002 }] {
    panic("the active fires are wrong")
  }

  history = api.get_json<Events>("/events?limit=2").events.reversed()
  if history.map(it => "{it.fire.name} {it.kind} {it.other_fire?.name else ""}")
      != ["Meranti 3 split Ramin 1", "Meranti 3 joined Jelutung 2"] {
    panic("the events are wrong")
  }

  // Mend the neck, to time the split by itself.
  report(api, [(501, 0)], 3, "burning")
  alone = time_upload(api, [((501, 0), "clear")], 4)
  Console.print("the split took {alone} alone, and {together} with the join")
  if together >= alone * 2 { panic("the join made it too slow") }
  driver.stop(server)
}
