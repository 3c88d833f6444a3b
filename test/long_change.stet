// A change that holds the store for over ten seconds is saved, though others write meanwhile.
// slow/long_changes.stet does that with a huge map. This one slows the server down instead.
import exec
import tasks
import ./driver { add_patrol, expect_states, log_in, patches, report, require_checks }

// Lets the server run for a 25th of the time, for 14 seconds.
fn throttle(server: exec.Child) {
  for _ in 0..28 {
    if Exec.signal(server, :stop, false) is not :done { panic("the server wasn't paused") }
    _ = tasks.sleep(480ms)
    if Exec.signal(server, :cont, false) is not :done { panic("the server wasn't resumed") }
    _ = tasks.sleep(20ms)
  }
}

fn main() {
  server = driver.start()
  dewi = log_in("dewi")
  driver.draw_siak(dewi)
  (ani, _) = add_patrol(dewi, "ani")
  require_checks(dewi, 1)
  ground = patches(30)
  report(ani, ground, 1, "burning")
  report(ani, ground, 2, "clear")

  _ = tasks.all(
    () => throttle(server),
    () => {
      began = Clock.monotonic()
      require_checks(dewi, 2)
      if Clock.monotonic() - began < 13s { panic("the change was too quick to show anything") }
    },
    () => {
      _ = tasks.sleep(1s)
      _ = tasks.all(() => report(ani, [(90_000, 0)], 1, "burning"), () => { _ = log_in("ani") })
    },
  )

  expect_states(driver.download(ani).0, ground.size, "cooling")
  if driver.active_fires(ani).size != 30 * 30 + 1 { panic("the active fires are wrong") }
  driver.stop(server)
}
