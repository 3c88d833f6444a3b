// Tries the built server on a fire of 100,000 squares, which is 1,000 km² at a hectare each.
import exec
import json { Json }
import web
import ./driver { download, expect_states, Fire, require_checks, start }

data Preview is Json { squares_reopened: Int, squares_put_out: Int, active_fires: Int }

// Each column is one upload of the largest size.
const width = 100
const height = 1_000

fn upload_column(api: web.Client, x: Int, day: Int, finding: Str, size: Size = height) {
  driver.report(api, List.filled_by(size, y => (x, Int(y))), day, finding)
}

// Previews a gap, and then sets it.
fn set_gap(api: web.Client, hours: Int, expected: Preview) {
  body = json.object().put("check_gap_hours", hours).finish()
  if api.post_json<Preview>("/policy/preview", body) != expected { panic("the preview is wrong") }
  _ = api.request("/policy", web.Request { method: "PATCH", body: :json(body) })
}

// Each fire is its id and its width.
fn expect_fires(api: web.Client, expected: [(Int, Int)]) {
  if driver.active_fires(api)
      != expected.map(((id, columns)) => Fire { id, size: columns * height }) {
    panic("the active fires are wrong")
  }
}

fn main() {
  var server = start()
  api = driver.log_in("dewi")
  driver.draw_siak(api)

  require_checks(api, 1)
  for x in 0..width { upload_column(api, x, 1, "burning") }
  upload_column(api, 50, 2, "clear")
  expect_fires(api, [(1, 50), (2, 49)])
  upload_column(api, 50, 3, "smoldering")
  expect_fires(api, [(1, width)])

  // One policy puts the whole fire out, and the next brings it back.
  require_checks(api, 2)
  for x in 0..width { upload_column(api, x, 4, "clear") }
  require_checks(api, 1)
  expect_fires(api, [])
  require_checks(api, 2)
  expect_fires(api, [(1, width)])

  // A second check puts it out too, until a gap makes that check too early.
  for x in 0..width { upload_column(api, x, 5, "clear") }
  expect_fires(api, [])
  set_gap(api, 120, Preview {
    squares_reopened: width * height,
    squares_put_out: 0,
    active_fires: 1,
  })

  // It's all really on the disk.
  _ = exec.stop(server, :kill, 0s)
  server = start()
  expect_fires(api, [(1, width)])
  (everything, full_cursor) = download(api)
  expect_states(everything, width * height, "cooling")

  // Once the fire is out, a light phone that had any of it gets just what's burning, as a new one
  // does. A full phone hears of every square.
  (cooling, light_cursor) = download(api, "on_fire")
  expect_states(cooling, width * height, "cooling")
  half_way_cursor = driver.download_page(api, "on_fire", "", 500).cursor
  require_checks(api, 1)
  upload_column(api, 500, 6, "burning", 100)
  for cursor in [light_cursor, half_way_cursor, ""] {
    page = driver.download_page(api, "on_fire", cursor, 500)
    expect_states(page.squares, 100, "burning")
    if page.has_more or not page.is_fresh_start { panic("the light download didn't start afresh") }
  }

  (changed, _) = download(api, "", full_cursor)
  expect_states(changed[..width * height], width * height, "out")
  expect_states(changed[width * height..], 100, "burning")
  driver.stop(server)
}
