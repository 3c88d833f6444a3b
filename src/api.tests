// Compares the server's replies with the slow model. The proofs and fire_map.tests stop short of
// the routes, their JSON and the disk, and this covers those.
import json { Json }
import random
import server/scenarios { TestClient, kill, start, wait }
import ./evidence { Finding, SquareState }
import ./fire_map { Sighting }
import ./grid { Position }
import ./model { Ground, Model, random_offset }
import ./scenes {
  add_patrol, back_up, log_in, read_pages, restore, try_upload, upload, with_server,
}

// The replies are declared again here, so that renaming a field in a route is noticed.
data Label { id: Int }

data ShownSquare is Json {
  x: Int,
  y: Int,
  state: SquareState,
  fire: Label?,
  last_seen_at: Moment?,
  last_burning_at: Moment?,
  clear_checks: Int,
  next_check_at: Moment?,
  earliest_out_at: Moment?,
}

data DuePlace is Json {
  x: Int,
  y: Int,
  state: SquareState,
  fire: Label?,
  due_at: Moment,
  checks_needed: Int,
  next_check_at: Moment?,
  earliest_out_at: Moment?,
}

data DuePage is Json { places: List<DuePlace>, next: Text? }

data Updates is Json {
  required_checks: Int,
  check_gap_hours: Int,
  is_fresh_start: Bool,
  squares: List<ShownSquare>,
  cursor: Text,
  has_more: Bool,
  due: DuePage,
}

data ShownFire is Json {
  id: Int,
  status: Text,
  size: Int,
  joined_into: Label?,
  earliest_out_at: Moment?,
}

data ShownEvent is Json {
  number: Int,
  recorded_at: Moment,
  fire: Label,
  kind: Text,
  other_fire: Label?,
}

data ShownReport is Json {
  seen_at: Moment,
  finding: Finding,
  reporter: Text,
  uploaded_at: Moment,
  counts: Bool,
}

// The map is 5 by 2, and the district leaves out its first column.
const district = `{"min_x":1,"min_y":0,"max_x":4,"max_y":1}`

fn expected_square(model: Model, at: Position) -> ShownSquare {
  Ground { state, last_seen_at, last_burning_at, clear_checks, next_check_at, earliest_out_at } =
    model.ground(at)
  fire = model.fire_at.get(at).map(id => Label { id })
  ShownSquare {
    x: at.x,
    y: at.y,
    state,
    fire,
    last_seen_at,
    last_burning_at,
    clear_checks,
    next_check_at,
    earliest_out_at,
  }
}

type Phone {
  is_light: Bool = false,
  squares: Map<(Int, Int), ShownSquare> = Map(),
  cursor: Text = "",
  may_start_afresh: Bool = true,  // Only a restore excuses that, after the first download.
}

fn Phone.download_page(edit self, patrol: TestClient) -> Updates {
  option = if @is_light { "&only=on_fire" } else { "" }
  updates = json.decode<Updates>(patrol.get("/updates?limit=2&cursor={@cursor}{option}").body)
  expect @may_start_afresh or not updates.is_fresh_start
  if updates.is_fresh_start { @squares = Map() }
  for square in updates.squares { @squares[(square.x, square.y)] = square }
  if @is_light { @squares.retain((_, square) => square.state is not :out) }
  @cursor = updates.cursor
  @may_start_afresh = false
  updates
}

fn Phone.catch_up(edit self, patrol: TestClient, model: Model) {
  loop {
    updates = @download_page(patrol)
    if updates.has_more { continue }

    expect updates.required_checks == model.required and updates.check_gap_hours == model.gap_hours
    wanted = if @is_light { model.on_fire() } else { model.visited() }
    expect @squares.values().sorted_by(it => (it.x, it.y))
      == wanted.filter(at => at.x >= 1).map(at => expected_square(model, at))
    return expect_same_due_places(patrol, updates.due, model)
  }
}

fn expect_same_due_places(patrol: TestClient, first: DuePage, model: Model) {
  var places = copy first.places
  if first.next is some(from) {
    places.append(read_pages<DuePlace>(patrol, "/due", "places", from: from))
  }

  expected = model.due(Clock.now()).filter(((_, at)) => at.x >= 1).map(((due_at, at)) => {
    ShownSquare { x, y, state, fire, clear_checks, next_check_at, earliest_out_at, .. } =
      expected_square(model, at)
    DuePlace {
      x,
      y,
      state,
      fire,
      due_at,
      checks_needed: model.required - clear_checks,
      next_check_at,
      earliest_out_at,
    }
  })

  expect places.map(it => it.due_at).is_sorted()
  expect places.sorted_by(it => (it.due_at, it.x, it.y)) == expected
}

fn expected_fire(model: Model, id: Int) -> ShownFire {
  (status, joined_into): (Text, Label?) = match model.status(id) {
    :active => ("active", none)
    :out => ("out", none)
    :joined(into) => ("joined", Label { id: into })
  }

  ShownFire {
    id,
    status,
    size: model.squares_in(id).size,
    joined_into,
    earliest_out_at: model.earliest_out_of(id),
  }
}

fn expect_same_fires(patrol: TestClient, model: Model) {
  fires = List.filled_by(model.fire_count, i => expected_fire(model, i + 1))
  expect read_pages<ShownFire>(patrol, "/fires", "fires") == fires
  for status in ["active", "out", "joined"] {
    expect read_pages<ShownFire>(patrol, "/fires?status={status}", "fires")
      == fires.filter(fire => fire.status == status)
  }

  for fire in fires {
    expect json.decode<ShownFire>(patrol.get("/fires/{fire.id}").body) == fire
    expect read_pages<ShownSquare>(patrol, "/fires/{fire.id}/squares", "squares")
      == model.squares_in(fire.id).map(at => expected_square(model, at))
  }
}

// The server dates a change at some point during its request. Each step starts on a whole second,
// so that the second says which step a time belongs to.
fn whole_second(time: Moment) -> Moment { Moment.from_seconds(time.seconds()) }

fn wait_for_next_second() -> Moment {
  next = whole_second(Clock.now()) + 1s
  wait(next - Clock.now() + 1ms)  // `wait` drops a fraction of a millisecond.
  next
}

fn read_events(patrol: TestClient, path: Str) -> List<ShownEvent> {
  read_pages<ShownEvent>(patrol, path, "events")
    .map(event => ShownEvent { ..event, recorded_at: whole_second(event.recorded_at) })
}

fn expect_same_history(patrol: TestClient, model: Model) {
  oldest_first = List.filled_by(model.history.size, i => {
    (id, change, recorded_at) = model.history[i]
    (kind, other): (Text, Int?) = match change {
      :started => ("started", none)
      :joined(into) => ("joined", into)
      :split(from) => ("split", from)
      :went_out => ("went_out", none)
      :rekindled => ("rekindled", none)
    }

    other_fire = other.map(it => Label { id: it })
    ShownEvent { number: i + 1, recorded_at, fire: Label { id }, kind, other_fire }
  })

  events = oldest_first.reversed()
  expect read_events(patrol, "/events") == events
  for id in 1..=model.fire_count {
    expect read_events(patrol, "/fires/{id}/events")
      == events.filter(event => event.fire.id == id or event.other_fire?.id == id)
  }
}

// Each observation that was accepted, as it should be shown from then on.
type Ledger { reports: Map<Sighting, ShownReport> = Map() }

fn Ledger.upload(edit self, sender: TestClient, name: Str, sightings: [Sighting], now: Moment) {
  known = @reports.size
  for it in sightings {
    if @reports.has(it) { continue }
    @reports[it] = ShownReport {
      seen_at: it.seen_at,
      finding: it.finding,
      reporter: name,
      uploaded_at: now,
      counts: false,  // That can change, so it's left to the model.
    }
  }

  receipt = try_upload(sender, sightings.map(it => json.encode(it)))
  added = @reports.size - known
  expect receipt.status() == 200 and receipt.int_at("added") == added
  expect receipt.int_at("already_known") == sightings.size - added
}

// They're listed newest first. Those that were seen at the same time may come in any order.
fn expect_same_reports(patrol: TestClient, ledger: Ledger, model: Model, at: Position) {
  shown = read_pages<ShownReport>(patrol, "/squares/{at.x}/{at.y}/observations", "observations")
    .map(report => ShownReport { ..report, uploaded_at: whole_second(report.uploaded_at) })

  expected = ledger.reports.keys()
    .filter(it => it.x == at.x and it.y == at.y)
    .map(it => ShownReport {
      ..ledger.reports[it],
      counts: it.finding is :clear and model.checks(at).has(it.seen_at),
    })

  expect shown.reversed().map(it => it.seen_at).is_sorted()
  expect shown.size == expected.size and expected.all(it => shown.has(it))
}

const opening_time = Moment.from_seconds(1_803_891_600)  // 09:00 on 1 March 2027

// Later steps tend to report later times, so that squares go out and catch again.
fn random_sighting(edit rng: random.Rng, step: Int) -> Sighting {
  findings: List<Finding> = [:burning, :smoldering, :clear, :clear, :clear]
  Sighting {
    x: rng.below(5),
    y: rng.below(2),
    seen_at: opening_time - 1h * (30 - step - rng.below(6)) + random_offset(edit rng),
    finding: findings[rng.below(findings.size)],
  }
}

test "the server's replies agree with the model, through policies and crashes" (seed: u64)
    with scenarios {
  set_time_limit(120s)
  with_server(() => {
    var rng = random.new(seed), model = Model {}, phone = Phone {}, ledger = Ledger {}
    var light_phone = Phone { is_light: true }
    (ani, _) = add_patrol("ani", "siak", district)
    dewi = log_in("dewi")
    for step in 0..20 {
      now = wait_for_next_second()
      match rng.below(10) {
        0 => {
          kill()
          start([])
        }
        1 => wait(1h)
        2 | 3 => {
          was = copy model
          (model.required, model.revisit_hours) = (rng.below(2) + 1, rng.below(30) + 1)
          model.gap_hours = [0, 1, 2, 5, 24][rng.below(5)]
          body = json.object()
            .put("check_gap_hours", model.gap_hours)
            .put("required_checks", model.required)
            .put("revisit_hours", model.revisit_hours)
            .finish()
          expect dewi.post("/policy/preview", body).body == json.encode(model.preview_from(was))
          if rng.below(4) == 0 {
            model = was  // The commander thinks better of it.
          } else {
            expect dewi.patch("/policy", body).status() == 200
          }
        }
        else => {
          var sightings = List.filled_by(rng.below(8), _ => random_sighting(edit rng, step))
          if rng.choice(model.log) is some(sent_before) { sightings.push(sent_before) }
          model.log.extend(sightings)
          (sender, name) = if rng.below(2) == 0 { (ani, "ani") } else { (dewi, "dewi") }
          ledger.upload(sender, name, sightings, now)
        }
      }

      model.track_fires(now)
      if rng.below(2) == 0 { phone.catch_up(ani, model) }
      if rng.below(2) == 0 { light_phone.catch_up(ani, model) }
    }

    phone.catch_up(ani, model)
    light_phone.catch_up(ani, model)
    expect_same_fires(ani, model)
    expect_same_history(ani, model)
    for at in model.visited() { expect_same_reports(ani, ledger, model, at) }
    for x in 0..5 {
      expect json.decode<ShownSquare>(ani.get("/squares/{x}/1").body)
        == expected_square(model, Position { x, y: 1 })
    }
  })
}

// A backup may be older or newer than a phone's copy, or from a history that was since abandoned.
test "whatever is restored, a phone that catches up has the server's map" (seed: u64)
    with scenarios {
  set_time_limit(120s)
  with_server(() => {
    var rng = random.new(seed), model = Model {}, phones = List.filled(3, Phone {})
    phones.grow_by(2, Phone { is_light: true })
    (ani, _) = add_patrol("ani", "siak", district)
    var backups = List.filled(1, (back_up(), copy model))
    for step in 0..24 {
      match rng.below(6) {
        0 => backups.push((back_up(), copy model))
        1 => {
          (backup, as_it_was) = backups[rng.below(backups.size)]
          restore(backup)
          model = copy as_it_was
          for edit phone in phones { phone.may_start_afresh = true }
        }
        else => {
          sightings = List.filled_by(rng.below(6), _ => random_sighting(edit rng, step))
          upload(ani, sightings.map(it => json.encode(it)))
          model.log.extend(sightings)
          model.track_fires(Clock.now())
        }
      }

      for edit phone in phones {
        match rng.below(6) {
          0 => phone.catch_up(ani, model)
          1 => { _ = phone.download_page(ani) }
          else => {}
        }
      }
    }

    for edit phone in phones { phone.catch_up(ani, model) }
  })
}
