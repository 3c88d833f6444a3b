// An upload cuts a fire of 1,000,000 squares in half, while another patrol uploads once a second.
import tasks
import ../test/driver { add_patrol, Fire, report }

fn main() {
  server = driver.start()
  dewi = driver.log_in("dewi")
  driver.draw_siak(dewi)
  ((ani, _), (budi, _)) = (add_patrol(dewi, "ani"), add_patrol(dewi, "budi"))
  driver.require_checks(dewi, 1)
  report(ani, driver.rectangle(1_000, 1_000), 1, "burning")

  _ = tasks.all(
    () => report(ani, List.filled_by(1_000, y => (500, Int(y))), 2, "clear"),
    () => tasks.each_index(30, i => {
      _ = tasks.sleep(1s * (i + 1))
      report(budi, [(90_000, i)], 2, "clear")
    }),
  )

  if driver.active_fires(ani) != [Fire { id: 1, size: 500_000 }, Fire { id: 2, size: 499_000 }] {
    panic("the active fires are wrong")
  }

  driver.stop(server)
}
