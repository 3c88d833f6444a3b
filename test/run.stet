// Tries the built server on a fire of 100,000 squares, which is 1,000 km² at a hectare each. It's
// run in an empty folder, with the program's path in PROGRAM, a free port in PORT, and its address
// in URL.
import exec
import json { Json }
import settings
import web

data Login is Json { name: Text, password: Text }
data Session is Json { token: Text }
data Sighting is Json { x: Int, y: Int, seen_at: Text, finding: Text }
data Upload is Json { observations: List<Sighting> }
data Receipt is Json { added: Int }
data Fire is Json { id: Int, size: Int }
data Fires is Json { fires: List<Fire> }
data Preview is Json { squares_reopened: Int, squares_put_out: Int, active_fires: Int }
data Square is Json { state: Text }
data Updates is Json { squares: List<Square>, cursor: Text, has_more: Bool }

const login = Login { name: "dewi", password: "a long password" }

// Each column is one upload of the largest size.
const width = 100
const height = 1_000

// Starts the server, and waits until it says that it's ready.
fn start() -> exec.Child {
  program = settings.program("PROGRAM") else panic("PROGRAM isn't set")
  options = exec.Start {
    output: :pipe,
    error: :inherit,
    overrides: exec.any_environment(),
    settings: [
      exec.EnvVar { name: "COMMANDER_NAME", value: "dewi" },
      exec.EnvVar { name: "COMMANDER_PASSWORD", value: "a long password" },
    ],
  }

  :started(server) = exec.start(program, options) else panic("the server didn't start")
  if Exec.stream(server, :output)?.next() is none { panic("the server didn't start") }
  server
}

fn upload_column(api: web.Client, x: Int, day: Int, finding: Str, size: Size = height) {
  seen_at = "2025-09-0{day}T08:00:00+07:00"
  observations = List.filled_by(size, y => Sighting { x, y, seen_at, finding })
  receipt = api.post_json<Receipt>("/observations", json.encode(Upload { observations }))
  if receipt.added != size { panic("part of an upload is missing") }
}

fn require_checks(api: web.Client, checks: Int) {
  body = json.object().put("required_checks", checks).finish()
  _ = api.request("/policy", web.Request { method: "PATCH", body: :json(body) })
}

// Previews a gap, and then sets it.
fn set_gap(api: web.Client, hours: Int, expected: Preview) {
  body = json.object().put("check_gap_hours", hours).finish()
  if api.post_json<Preview>("/policy/preview", body) != expected { panic("the preview is wrong") }
  _ = api.request("/policy", web.Request { method: "PATCH", body: :json(body) })
}

// Each fire is its id and its width.
fn expect_fires(api: web.Client, expected: [(Int, Int)]) {
  fires = api.get_json<Fires>("/fires?status=active").fires
  if fires != expected.map(((id, columns)) => Fire { id, size: columns * height }) {
    panic("the active fires are wrong")
  }
}

// Follows the pages to their end, and returns the squares' states and the last cursor.
fn download(api: web.Client, only: Str = "", from: Str = "") -> (List<Text>, Text) {
  var cursor: Text = from, states = List<Text>()
  loop {
    updates = api.get_json<Updates>("/updates?district=siak&limit=5000&only={only}&cursor={cursor}")
    states.extend(updates.squares.map(square => square.state))
    cursor = updates.cursor
    if not updates.has_more { return (states, cursor) }
  }
}

fn expect_states(states: [Text], count: Int, state: Str) {
  if states.size != count or states.any(it => it != state) { panic("the download is wrong") }
}

fn main() {
  url = settings.url("URL") else panic("URL isn't set")
  var api = web.Client { site: web.site(url), timeout: 2m }, server = start()
  token = api.post_json<Session>("/login", json.encode(login)).token
  api.auth = web.bearer_from_secret(copy token, url)
  area = `{"min_x":0,"min_y":0,"max_x":999,"max_y":999}`
  _ = api.request("/districts/siak", web.Request { method: "PUT", body: :json(area) })

  require_checks(api, 1)
  for x in 0..width { upload_column(api, x, 1, "burning") }
  upload_column(api, 50, 2, "clear")
  expect_fires(api, [(1, 50), (2, 49)])
  upload_column(api, 50, 3, "smoldering")
  expect_fires(api, [(1, width)])

  // One policy puts the whole fire out, and the next brings it back.
  require_checks(api, 2)
  for x in 0..width { upload_column(api, x, 4, "clear") }
  require_checks(api, 1)
  expect_fires(api, [])
  require_checks(api, 2)
  expect_fires(api, [(1, width)])

  // A second check puts it out too, until a gap makes that check too early.
  for x in 0..width { upload_column(api, x, 5, "clear") }
  expect_fires(api, [])
  set_gap(api, 120, Preview {
    squares_reopened: width * height,
    squares_put_out: 0,
    active_fires: 1,
  })

  // It's all really on the disk.
  _ = exec.stop(server, :kill, 0s)
  server = start()
  expect_fires(api, [(1, width)])
  expect_states(download(api).0, width * height, "cooling")

  // A light phone that has the fire hears that it's out. A new one gets only what's burning.
  (cooling, cursor) = download(api, "on_fire")
  expect_states(cooling, width * height, "cooling")
  require_checks(api, 1)
  expect_states(download(api, "on_fire", cursor).0, width * height, "out")
  upload_column(api, 500, 6, "burning", 100)
  expect_states(download(api, "on_fire").0, 100, "burning")
  if exec.stop(server, :term, 10s) is not :exited(0) { panic("the server didn't stop cleanly") }
}
