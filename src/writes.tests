// Work takes no time in a scene, so these only hold the turn as a long change would.
// test/long_change.stet has a change that really is long.
import tasks
import server/scenarios { Reply, anonymous, set_disk_fault, wait }
import ./main
import ./scenes {
  add_patrol, seen_on, siak, start_with_commander, state_at, try_login, try_upload, upload,
  with_server,
}

with scenarios

const long_change_begins = Moment.from_seconds(1_803_891_660)  // a minute into the scene

fn serve_with_long_change(length: Duration) -> u8 {
  tasks.cancel_when(main.serve, () => hold_turn(length)) catch _ { return 1 }
  0
}

// This goes on until the server has stopped.
fn hold_turn(length: Duration) {
  if tasks.sleep(long_change_begins - Clock.now()) is not :woke { return }
  _ = in_turn(() => {
    _ = tasks.sleep(length)
    http.empty(204)
  }) catch _ {
    panic("nothing else is writing")
  }

  _ = tasks.sleep(forever)
}

fn with_long_change(length: Duration, scene: fn()) {
  settings = ["COMMANDER_NAME=dewi", "COMMANDER_PASSWORD=dewi password"]
  scenarios.run(() => serve_with_long_change(length), settings: settings, scene)
}

// Makes one call of each route that writes, a second into the long change. Returns their statuses,
// and whether the data shows each one but the login as done.
fn write_everything() -> (List<Int>, List<Bool>) {
  start_with_commander("chief", 2)
  (ani, _) = add_patrol("ani", "siak", siak)
  (budi, budi_id) = add_patrol("budi", "dumai", siak)
  (citra, citra_id) = add_patrol("citra", "siak", siak)
  (eko, eko_id) = add_patrol("eko", "siak", siak)
  (fitri, _) = add_patrol("fitri", "siak", siak)
  (chief, dewi, leaver) = (scenes.log_in("chief"), scenes.log_in("dewi"), scenes.log_in("ani"))
  dewi_id = try_login("dewi").text_at("id")

  expect Clock.now() < long_change_begins
  wait(long_change_begins + 1s - Clock.now())
  replies = tasks.map_index(11, i => match i {
    0 => try_upload(ani, [seen_on(5, 5, 1, "burning")])
    1 => chief.patch("/policy", `{"required_checks":1}`)
    2 => chief.put("/districts/riau", siak)
    3 => chief.post("/patrols", `{"name":"gita","password":"gita password","district":"siak"}`)
    4 => chief.put("/patrols/{budi_id}/district", `{"district":"siak"}`)
    5 => chief.put("/patrols/{citra_id}/password", `{"password":"a new password"}`)
    6 => chief.delete("/patrols/{eko_id}")
    7 => chief.delete("/commanders/{dewi_id}")
    8 => leaver.post("/logout", "")
    9 => fitri.put("/password", `{"old_password":"fitri password","password":"a new password"}`)
    else => try_login("ani")
  })

  var done = [
    state_at(ani, 5, 5) == "burning",
    ani.get("/policy").int_at("required_checks") == 1,
    ani.get("/districts").contains("riau"),
    chief.get("/patrols").contains("gita"),
    budi.get("/updates").text_at("district.name") == "siak",
  ] + [citra, eko, dewi, leaver, fitri].map(client => client.get("/policy").status() == 401)

  (replies.map(reply => Int(reply.status())), done)
}

test "every write waits its turn for up to a minute, and then succeeds" {
  with_long_change(60s, () => {
    (statuses, done) = write_everything()
    expect statuses == [200, 200, 200, 201, 200, 204, 204, 204, 204, 200, 200]
    expect done == List.filled(10, true)
  })
}

test "a write that has waited a minute gets 503, and saves nothing" {
  with_long_change(62s, () => {
    (statuses, done) = write_everything()
    expect statuses == List.filled(11, 503)
    expect done == List.filled(10, false)
  })
}

fn guess_password(name: Str) -> Reply {
  anonymous().post("/login", "name={name}&password=a+wrong+guess", :form)
}

test "a stranger who is made to wait between guesses holds up no upload" {
  with_server(() => {
    (ani, _) = add_patrol("ani", "siak", siak)
    _ = tasks.all(
      () => for _ in 0..20 { expect guess_password("dewi").status() == 401 },
      () => for x in 0..10 {
        wait(1s)
        began = Clock.monotonic()
        upload(ani, [seen_on(x, 0, 1, "burning")])
        expect Clock.monotonic() - began < 200ms
      },
    )
  })
}

test "a login that's under way when the disk stalls an upload still succeeds" {
  with_server(() => {
    (ani, _) = add_patrol("ani", "siak", siak)
    for _ in 0..5 { _ = guess_password("dewi") }  // So the next try has to wait for 1.5 s.
    _ = tasks.all(
      () => expect try_login("dewi").status() == 200,
      () => {
        wait(500ms)
        set_disk_fault(:slow(20s))
        upload(ani, [seen_on(0, 0, 1, "burning")])
        set_disk_fault(:ok)
      },
    )
  })
}
