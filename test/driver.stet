// Helpers for scripts that try the built server. A script is run in an empty folder, with the
// program's path in PROGRAM, a free port in PORT, and its address in URL.
import exec
import json { Json }
import settings
import web

data Login is Json { name: Text, password: Text }
data Session is Json { token: Text }
data Account is Json { id: Text }
data Sighting is Json { x: Int, y: Int, seen_at: Text, finding: Text }
data Upload is Json { observations: List<Sighting> }
data Receipt is Json { added: Int }
pub data Fire is Json { id: Int, size: Int }
data Fires is Json { fires: List<Fire>, next: Text? }
pub data Square is Json { state: Text, clear_checks: Int }

pub data Updates is Json {
  is_fresh_start: Bool,
  squares: List<Square>,
  cursor: Text,
  has_more: Bool,
}

// Starts the server, with the commander dewi, and waits until it says that it's ready.
pub fn start() -> exec.Child {
  program = settings.program("PROGRAM") else panic("PROGRAM isn't set")
  options = exec.Start {
    output: :pipe,
    error: :inherit,
    overrides: exec.any_environment(),
    settings: [
      exec.EnvVar { name: "COMMANDER_NAME", value: "dewi" },
      exec.EnvVar { name: "COMMANDER_PASSWORD", value: "dewi password" },
    ],
  }

  :started(server) = exec.start(program, options) else panic("the server didn't start")
  if Exec.stream(server, :output)?.next() is none { panic("the server didn't start") }
  server
}

pub fn stop(server: exec.Child) {
  if exec.stop(server, :term, 10s) is not :exited(0) { panic("the server didn't stop cleanly") }
}

fn server_url() -> Url { settings.url("URL") else panic("URL isn't set") }

pub fn stranger() -> web.Client { web.Client { site: web.site(server_url()), timeout: 4m } }

pub fn log_in(name: Str) -> web.Client {
  login = Login { name, password: "{name} password" }
  token = stranger().post_json<Session>("/login", json.encode(login)).token
  web.Client { ..stranger(), auth: web.bearer_from_secret(copy token, server_url()) }
}

pub fn draw_siak(commander: web.Client) {
  area = `{"min_x":0,"min_y":0,"max_x":999,"max_y":999}`
  _ = commander.request("/districts/siak", web.Request { method: "PUT", body: :json(area) })
}

// Adds a patrol to Siak, and returns its client and its id.
pub fn add_patrol(commander: web.Client, name: Str) -> (web.Client, Text) {
  new = json.object().put("name", name).put("password", "{name} password").put("district", "siak")
  id = commander.post_json<Account>("/patrols", new.finish()).id
  (log_in(name), id)
}

// The squares from (0,0) up to this size, row by row.
pub fn rectangle(width: Size, height: Size) -> List<(Int, Int)> {
  List.filled_by(width * height, i => (Int(i % width), Int(i / width)))
}

// Patches of 10 by 10 squares that don't touch, with this many along each side.
pub fn patches(count: Size) -> List<(Int, Int)> {
  rectangle(11 * count, 11 * count).filter(((x, y)) => x % 11 < 10 and y % 11 < 10)
}

// Reports the same of each square, in uploads of the largest size.
pub fn report(api: web.Client, squares: [(Int, Int)], day: Int, finding: Str) {
  for batch in squares.chunks(1_000) { upload(api, batch.map(at => (at, finding)), day) }
}

pub fn upload(api: web.Client, findings: [((Int, Int), Str)], day: Int) {
  seen_at = "2025-09-0{day}T08:00:00+07:00"
  observations = findings.map((((x, y), finding)) => Sighting { x, y, seen_at, finding })
  receipt = api.post_json<Receipt>("/observations", json.encode(Upload { observations }))
  if receipt.added != findings.size { panic("part of an upload is missing") }
}

pub fn require_checks(api: web.Client, checks: Int) {
  body = json.object().put("required_checks", checks).finish()
  _ = api.request("/policy", web.Request { method: "PATCH", body: :json(body) })
}

pub fn active_fires(api: web.Client) -> List<Fire> {
  page = api.get_json<Fires>("/fires?status=active&limit=5000")
  if page.next is not none { panic("there are too many fires") }
  page.fires
}

pub fn download_page(api: web.Client, only: Str, cursor: Str, limit: Int) -> Updates {
  api.get_json<Updates>("/updates?district=siak&limit={limit}&only={only}&cursor={cursor}")
}

// Follows the pages to their end, and returns the squares and the last cursor.
pub fn download(api: web.Client, only: Str = "", from: Str = "") -> (List<Square>, Text) {
  var cursor: Text = from, squares = List<Square>()
  loop {
    updates = download_page(api, only, cursor, 5_000)
    if updates.is_fresh_start != cursor.is_empty() { panic("the download started afresh") }
    squares.extend(updates.squares)
    cursor = updates.cursor
    if not updates.has_more { return (squares, cursor) }
  }
}

pub fn expect_states(squares: [Square], count: Int, state: Str) {
  if squares.size != count or squares.any(it => it.state != state) {
    panic("the download is wrong")
  }
}
