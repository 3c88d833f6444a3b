// A change that holds the store for over ten seconds is saved, though others write meanwhile.
// slow/cut.stet and slow/reopen.stet do that with huge maps. This one slows the server down
// instead.
import exec
import json
import tasks
import web
import ./driver { add_patrol, expect_states, log_in, patches, report, require_checks }

// Lets the server run for a 25th of the time, for 14 seconds.
fn throttle(server: exec.Child) {
  for _ in 0..28 {
    if Exec.signal(server, :stop, false) is not :done { panic("the server wasn't paused") }
    _ = tasks.sleep(480ms)
    if Exec.signal(server, :cont, false) is not :done { panic("the server wasn't resumed") }
    _ = tasks.sleep(20ms)
  }
}

fn guess_password(name: Str) {
  body = json.object().put("name", name).put("password", "a wrong guess").finish()
  reply = driver.stranger().send("/login", web.Request { method: "POST", body: :json(body) })
  if reply.status() != 401 { panic("a wrong password wasn't refused") }
}

fn change_password(api: web.Client, name: Str) {
  body = json.object().put("old_password", "{name} password").put("password", "a new password")
  _ = api.request("/password", web.Request { method: "PUT", body: :json(body.finish()) })
}

fn main() {
  server = driver.start()
  dewi = log_in("dewi")
  driver.draw_siak(dewi)
  (ani, _) = add_patrol(dewi, "ani")
  (budi, _) = add_patrol(dewi, "budi")
  (_, citra_id) = add_patrol(dewi, "citra")
  require_checks(dewi, 1)
  ground = patches(30)
  report(ani, ground, 1, "burning")
  report(ani, ground, 2, "clear")

  // So dewi's next login is made to wait, and only comes to write once the change has begun.
  for _ in 0..5 { guess_password("dewi") }

  _ = tasks.all(
    () => { _ = log_in("dewi") },
    () => {
      _ = tasks.sleep(300ms)
      throttle(server)
    },
    () => {
      _ = tasks.sleep(200ms)
      began = Clock.monotonic()
      require_checks(dewi, 2)
      if Clock.monotonic() - began < 12s { panic("the change was too quick to show anything") }
    },
    () => {
      _ = tasks.sleep(1s)
      _ = tasks.all(
        () => report(ani, [(90_000, 0)], 1, "burning"),
        () => { _ = log_in("ani") },
        () => change_password(budi, "budi"),
        () => {
          _ = dewi.request("/patrols/{citra_id}", web.Request { method: "DELETE" })
        },
      )
    },
  )

  expect_states(driver.download(ani).0, ground.size, "cooling")
  if driver.active_fires(ani).size != 30 * 30 + 1 { panic("the active fires are wrong") }
  driver.stop(server)
}
