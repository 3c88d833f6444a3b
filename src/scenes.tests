// Helpers for tests that run the real server on a simulated network, disk and clock.
import json { Json }
import server/scenarios { Reply, TestClient, anonymous, as_user, kill, start }
import ./main

pub fn with_server(scene: fn()) {
  settings = ["COMMANDER_NAME=dewi", "COMMANDER_PASSWORD=dewi password"]
  scenarios.run(main.main, settings: settings, scene)
}

pub fn try_login(name: Str) -> Reply {
  anonymous().post("/login", "name={name}&password={name}+password", :form)
}

pub fn log_in(name: Str) -> TestClient { as_user(name).with_login(try_login(name)) }

// Starts the server again with this commander's name and rank.
pub fn start_with_commander(name: Str, rank: Int) {
  start(["COMMANDER_NAME={name}", "COMMANDER_PASSWORD={name} password", "COMMANDER_RANK={rank}"])
}

pub const siak = `{"min_x":0,"min_y":0,"max_x":9,"max_y":9}`
pub const wide_siak = `{"min_x":0,"min_y":0,"max_x":999,"max_y":999}`

// Has the commander draw a district and add a patrol to it. Returns its client and its id.
pub fn add_patrol(name: Str, district: Str, area: Str) -> (TestClient, Text) {
  commander = log_in("dewi")
  expect commander.put("/districts/{district}", area).status() == 200
  body =
    json.object().put("name", name).put("password", "{name} password").put("district", district)
  id = commander.post("/patrols", body.finish()).text_at("id")
  (log_in(name), id)
}

// Gives the scene the patrol ani, whose district is 1,000 squares wide. One check is required.
pub fn with_wide_district(scene: fn(TestClient)) {
  with_server(() => {
    (ani, _) = add_patrol("ani", "siak", wide_siak)
    require_checks(log_in("dewi"), 1)
    scene(ani)
  })
}

// An observation, as a patrol sends it. The time is in September 2026, such as "01T09:04:00", which
// is months before a scene starts.
pub fn seen_at(x: Int, y: Int, time: Str, finding: Str) -> Text {
  observation(x, y, "2026-09-{time}Z", finding)
}

// The same at 09:00 on a day of that month.
pub fn seen_on(x: Int, y: Int, day: Int, finding: Str) -> Text {
  seen_at(x, y, "{day.zero_pad(2)}T09:00:00", finding)
}

// That time, as a reply gives it.
pub fn nine_on(day: Int) -> Text { "2026-09-{day.zero_pad(2)}T09:00:00.000Z" }

// An observation at any time, in whatever form it's given.
pub fn observation(x: Int, y: Int, time: Str, finding: Str) -> Text {
  json.object().put("x", x).put("y", y).put("seen_at", time).put("finding", finding).finish()
}

pub fn require_checks(commander: TestClient, checks: Int) {
  body = json.object().put("required_checks", checks).finish()
  expect commander.patch("/policy", body).status() == 200
}

pub fn set_gap(commander: TestClient, hours: Int) {
  body = json.object().put("check_gap_hours", hours).finish()
  expect commander.patch("/policy", body).status() == 200
}

pub fn try_upload(client: TestClient, observations: [Text]) -> Reply {
  client.post("/observations", `{"observations":[` + observations.join(",") + "]}")
}

pub fn upload(client: TestClient, observations: [Text]) {
  expect try_upload(client, observations).status() == 200
}

// Sends each observation as an upload of its own.
pub fn upload_in_turn(client: TestClient, observations: [Text]) {
  for it in observations { upload(client, [it]) }
}

// Reports the same of the squares from (0,y) on, in one upload.
pub fn report_row(client: TestClient, y: Int, length: Size, day: Int, finding: Str) {
  upload(client, List.filled_by(length, x => seen_on(x, y, day, finding)))
}

pub fn state_at(client: TestClient, x: Int, y: Int) -> Text {
  client.get("/squares/{x}/{y}").text_at("state")
}

// Follows a list's pages to their end, and returns the items. `path` may have a query of its own.
pub fn read_pages<T: Json + Owned>(
  client: TestClient,
  path: Str,
  list: Str,
  limit: Int = 2,
  from: Str = "",
) -> List<T> {
  separator = if path.contains("?") { "&" } else { "?" }
  var items = List<T>(), next: Text = from
  loop {
    page = client.get("{path}{separator}limit={limit}&from={next}")
    items.append(json.decode<List<T>>(page.json_at(list)))
    if page.json_at("next") == "null" { return items }
    next = page.text_at("next")
  }
}

data NamedFire { name: Text }
data ListedSquare is Json { x: Int, y: Int, state: Text, fire: NamedFire? }

fn listed_squares(reply: Reply, list: Str) -> List<ListedSquare> {
  json.decode<List<ListedSquare>>(reply.json_at(list))
}

// The x and y of each square in one of a reply's lists.
pub fn places(reply: Reply, list: Str = "squares") -> List<(Int, Int)> {
  listed_squares(reply, list).map(it => (it.x, it.y))
}

// Each square's state and any fire that it's in, such as "out" or "burning in Ramin 1".
pub fn states(reply: Reply) -> List<Text> {
  listed_squares(reply, "squares").map(it => {
    if it.fire is some(fire) { "{it.state} in {fire.name}" } else { it.state }
  })
}

pub fn is_fresh(reply: Reply) -> Bool { json.decode<Bool>(reply.json_at("is_fresh_start")) }

pub fn has_more(reply: Reply) -> Bool { json.decode<Bool>(reply.json_at("has_more")) }

// A full download from the cursor of an earlier one.
pub fn next_updates(client: TestClient, last: Reply) -> Reply {
  client.get("/updates?cursor={last.text_at("cursor")}")
}

// A copy of the store's files, such as an operator would keep. Some may not exist yet.
pub type Backup { files: List<(Text, List<u8>?)> }

const store_files: List<Text> = ["0", "1", "end", "repeats"]

pub fn back_up() -> Backup {
  paths = store_files.map(suffix => "data/state.{suffix}")
  Backup { files: paths.map(path => (path, scenarios.read_file_bytes(path))) }
}

pub fn restore(backup: Backup) {
  kill()
  for (path, contents) in backup.files {
    if contents is some(bytes) {
      scenarios.write_file(path, bytes)
    } else if scenarios.read_file_bytes(path) is not none {
      scenarios.remove_file(path)
    }
  }

  start([])
}
