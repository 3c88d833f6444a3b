// A policy reopens 490,000 squares while one patrol uploads and another logs in.
import tasks
import ../test/driver { add_patrol, log_in, report, require_checks }

fn main() {
  server = driver.start()
  dewi = log_in("dewi")
  driver.draw_siak(dewi)
  (ani, _) = add_patrol(dewi, "ani")
  _ = add_patrol(dewi, "budi")
  require_checks(dewi, 1)
  ground = driver.patches(70)
  report(ani, ground, 1, "burning")
  report(ani, ground, 2, "clear")

  _ = tasks.all(
    () => require_checks(dewi, 2),
    () => {
      _ = tasks.sleep(1s)
      _ = tasks.all(() => report(ani, [(90_000, 0)], 1, "burning"), () => { _ = log_in("budi") })
    },
  )

  (squares, _) = driver.download(ani)
  driver.expect_states(squares, 490_000, "cooling")
  if squares.any(it => it.clear_checks != 1) { panic("the checks are miscounted") }
  if driver.active_fires(ani).size != 4_901 { panic("the active fires are wrong") }
  driver.stop(server)
}
