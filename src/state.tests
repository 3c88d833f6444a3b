// These tests break each rule in `State.rules` on purpose. The routes never do, so nothing else
// would notice if a rule were weakened or removed.
import ./fire_map
import ./grid { Coordinate }

// Returns the name of a rule that the edit breaks, if there is one.
fn broken_rule(before: State, role: Int, make_edit: fn(edit State)) -> Text? {
  var after = copy before, tx = saved_state.fake_tx("ani", Moment.epoch(), role)
  make_edit(edit after)
  saved_state.run_rules(before, after, edit tx)
  tx.broken_rule.map(rule => "{rule.text()}")
}

fn draw_district(edit state: State) {
  area = Area { min_x: 0, min_y: 0, max_x: 9, max_y: 9 }
  state.districts.put("siak", District { area, edition: "first" })
}

test "only a commander draws a district" {
  expect broken_rule(State {}, commander_role, draw_district) is none
  expect broken_rule(State {}, 0, draw_district) == "only a commander draws a district"
}

fn assign_patrol(edit state: State) {
  state.patrols.put("ani", Patrol { name: "ani", district: "siak" })
}

test "only a commander assigns a patrol" {
  expect broken_rule(State {}, commander_role, assign_patrol) is none
  expect broken_rule(State {}, 0, assign_patrol) == "only a commander assigns a patrol"
}

test "only a commander sets the policy" {
  expect broken_rule(State {}, commander_role, state => { state.policy.required_checks = 1 })
    is none
  expect broken_rule(State {}, 0, state => { state.policy.required_checks = 1 })
    == "only a commander sets the policy"
  expect broken_rule(State {}, 0, state => { state.policy.check_gap_hours = 1 })
    == "only a commander sets the policy"
}

const origin = Position { x: 0, y: 0 }

// A map on which the first `length` squares of the top row are burning.
fn burning_row(length: Coordinate) -> State {
  var state = State {}
  sightings = List.filled_by(length, x => {
    fire_map.Sighting { x, y: 0, seen_at: Moment.epoch(), finding: :burning }
  })

  _ = fire_map.record(edit state, sightings, "ani", Moment.epoch())
  state
}

test "an observation is never altered or removed" {
  rule = "an observation is never altered or removed"
  key: ReportKey = (origin, Moment.epoch(), "burning")
  expect broken_rule(burning_row(1), 0, state => state.reports.remove(key)) == rule
  expect broken_rule(burning_row(1), 0, state => {
    _ = state.reports.update(key, report => { report.finding = :clear })
  }) == rule
}

// Under another finding's name, it would make a true report of that finding look like a repeat.
test "an observation is kept under its own finding" {
  report = Report { finding: :burning, reporter: "ani", uploaded_at: Moment.epoch() }
  key: ReportKey = (origin, Moment.epoch(), "smoldering")
  expect broken_rule(burning_row(1), 0, state => state.reports.put(key, report))
    == "an observation is kept under its own finding"
}

test "a square is on the map once it has been observed, and not before" {
  rule = "a square is on the map once it has been observed, and not before"
  report = Report { finding: :clear, reporter: "ani", uploaded_at: Moment.epoch() }
  key: ReportKey = (origin, Moment.epoch(), "clear")
  expect broken_rule(State {}, 0, state => state.squares.put(origin, Square {})) == rule
  expect broken_rule(State {}, 0, state => state.reports.put(key, report)) == rule
  expect broken_rule(burning_row(1), 0, state => state.squares.remove(origin)) == rule
}

test "a changed square is after every cursor that was given out" {
  rule = "a changed square is after every cursor that was given out"
  expect broken_rule(burning_row(1), 0, state => { state.revision = 0 }) == rule
  expect broken_rule(burning_row(1), 0, state => {
    _ = state.squares.update(origin, square => { square.evidence.clear_checks = 1 })
  }) == rule
}

fn set_fire(edit state: State, x: Coordinate, fire: FireId?) {
  position = Position { x, y: 0 }
  state.put_square(position, Square { ..state.square(position), fire })
}

test "a square is in a fire exactly while it's on fire" {
  rule = "a square is in a fire exactly while it's on fire"
  expect broken_rule(burning_row(2), 0, state => set_fire(edit state, 0, none)) == rule
  expect broken_rule(burning_row(2), 0, state => {
    var square = state.square(origin)
    square.evidence.clear_checks = 3
    state.put_square(origin, square)
  }) == rule

  var cooling = burning_row(1)
  _ = cooling.squares.update(origin, square => { square.evidence.clear_checks = 2 })
  expect broken_rule(cooling, commander_role, state => { state.policy.required_checks = 2 }) == rule
}

// While every square is in a fire exactly when it's on fire, a policy that changes a square's state
// has to edit its row. So this one starts out without its fire.
test "a square that a policy changes is after every cursor too" {
  var cooling = burning_row(1)
  observe(edit cooling, 0, 1, :clear, none)
  expect broken_rule(cooling, commander_role, state => { state.policy.required_checks = 1 })
    == "a square that a policy changes is after every cursor too"
}

test "so is a square whose plan alone a policy changes" {
  var cooling = burning_row(1)
  cooling.policy.check_gap_hours = 1
  observe(edit cooling, 0, 1, :clear, 1)
  policy = each(Policy { check_gap_hours: 2 }, Policy { required_checks: 4, check_gap_hours: 1 })
  expect broken_rule(cooling, commander_role, state => { state.policy = policy })
    == "a square that a policy changes is after every cursor too"
}

test "a square's evidence is the summary of all its observations" {
  rule = "a square's evidence is the summary of all its observations"
  later = Moment.epoch() + 1h
  report = Report { finding: :clear, reporter: "ani", uploaded_at: later }
  key: ReportKey = (origin, later, "clear")
  expect broken_rule(burning_row(1), 0, state => state.reports.put(key, report)) == rule

  right = burning_row(1).square(origin)
  wrong = each(
    Evidence { ..right.evidence, last_seen_at: later },
    Evidence { ..right.evidence, last_sign_at: later },
    Evidence { ..right.evidence, had_flames: false },
    Evidence { ..right.evidence, clear_checks: 1 },
    Evidence { ..right.evidence, seen_after_check: 1h },
  )

  expect broken_rule(burning_row(1), 0, state => {
    state.put_square(origin, Square { ..right, evidence: wrong })
  }) == rule
}

test "a new gap has to be applied to the evidence" {
  var out = burning_row(1)
  put_out(edit out, 0)
  expect broken_rule(out, commander_role, state => { state.policy.check_gap_hours = 2 })
    == "a square's evidence is the summary of all its observations"
}

test "touching squares are in the same fire" {
  expect broken_rule(burning_row(2), 0, state => set_fire(edit state, 0, 2))
    == "touching squares are in the same fire"
}

// Saves a finding in the top row, as an upload would, but leaves the fires to the caller.
fn observe(edit state: State, x: Coordinate, hour: Int, finding: Finding, fire: FireId?) {
  (position, seen_at) = (Position { x, y: 0 }, Moment.epoch() + 1h * hour)
  report = Report { finding, reporter: "ani", uploaded_at: seen_at }
  state.reports.put((position, seen_at, finding.name), report)
  summary = evidence.summarize(state.observations_of(position), state.policy.check_gap_hours)
  state.put_square(position, Square { evidence: summary, fire })
}

fn put_out(edit state: State, x: Coordinate) {
  for hour in 1..=3 { observe(edit state, x, hour, :clear, none) }
}

test "a fire is in one piece" {
  rule = "a fire is in one piece"
  length = each(3, 9)  // A change to the longer fire is small enough to try the shortcut.
  row = burning_row(length)
  expect broken_rule(row, 0, state => put_out(edit state, 0)) is none
  expect broken_rule(row, 0, state => put_out(edit state, 1)) == rule
  expect broken_rule(row, 0, state => observe(edit state, length, 0, :burning, 1)) is none
  expect broken_rule(row, 0, state => observe(edit state, length + 1, 0, :burning, 1)) == rule

  // What it gains only touches what it loses.
  expect broken_rule(row, 0, state => {
    observe(edit state, length, 0, :burning, 1)
    put_out(edit state, length - 1)
  }) == rule
}

test "a fire is active exactly while it has squares" {
  rule = "a fire is active exactly while it has squares"
  expect broken_rule(burning_row(1), 0, state => set_fire(edit state, 0, 2)) == rule
  expect broken_rule(burning_row(1), 0, state => {
    _ = state.fires.update(1, fire => { fire.status = :out })
  }) == rule
}

test "a fire keeps its name, and has an event for each change" {
  rule = "a fire keeps its name, and has an event for each change"
  expect broken_rule(State {}, 0, state => state.fires.put(1, Fire { name: "A", status: :out }))
    == rule
  expect broken_rule(burning_row(1), 0, state => {
    state.fires.put(1, Fire { name: "A", status: :active })
    state.events.put(2, FireEvent { fire: 1, change: :started, recorded_at: Moment.epoch() })
  }) == rule
}

fn add_event(edit state: State, fire: FireId, change: FireChange) {
  state.events.insert(state.events.size() + 1, FireEvent {
    fire,
    change,
    recorded_at: Moment.epoch(),
  })
}

// Sets a fire's status, and records an event that needn't match it.
fn set_status(edit state: State, id: FireId, status: FireStatus, change: FireChange) {
  state.fires.put(id, Fire { name: state.fires.get(id)?.name else "New {id}", status })
  add_event(edit state, id, change)
}

// The top row is 11.22, where each digit is a square's fire.
fn two_fires() -> State {
  var state = burning_row(2)
  for x in [3, 4] { observe(edit state, x, 0, :burning, 2) }
  set_status(edit state, 2, :active, :started)
  state
}

const moves_rule = "a square only changes fires by a join or a split that's on record"

test "a join has to be on record" {
  (status, change, broken) = each<(FireStatus, FireChange, Text?)>(
    (:joined(1), :joined(1), none),
    (:out, :went_out, moves_rule),
    (:joined(1), :went_out, moves_rule),
    (:out, :joined(1), moves_rule),
    (:joined(3), :joined(3), moves_rule),
    (:joined(2), :joined(2), moves_rule),
  )

  expect broken_rule(two_fires(), 0, state => {
    observe(edit state, 2, 0, :burning, 1)
    for x in [3, 4] { set_fire(edit state, x, 1) }
    set_status(edit state, 2, status, change)
  }) == broken
}

test "a split has to be on record" {
  (change, broken) =
    each<(FireChange, Text?)>((:split(1), none), (:started, moves_rule), (:split(3), moves_rule))

  expect broken_rule(burning_row(3), 0, state => {
    put_out(edit state, 1)
    set_fire(edit state, 2, 2)
    set_status(edit state, 2, :active, change)
  }) == broken
}

test "a square can't pass between two fires that both stay active" {
  var before = two_fires()
  observe(edit before, 5, 0, :burning, 2)
  excuse = each<FireChange?>(none, :split(2))

  // 11.222 becomes 1111.2.
  expect broken_rule(before, 0, state => {
    observe(edit state, 2, 0, :burning, 1)
    set_fire(edit state, 3, 1)
    put_out(edit state, 4)
    if excuse is some(change) { add_event(edit state, 1, change) }
  }) == moves_rule
}

test "fires that join end up as one" {
  rule = "fires that join end up as one"

  // 11.22 becomes 11..., and the fire that went out is said to have joined.
  expect broken_rule(two_fires(), 0, state => {
    for x in [3, 4] { put_out(edit state, x) }
    set_status(edit state, 2, :joined(1), :joined(1))
  }) == rule

  // 11.22 becomes ..111, which has none of the ground that 1 had.
  expect broken_rule(two_fires(), 0, state => {
    for x in [0, 1] { put_out(edit state, x) }
    observe(edit state, 2, 0, :burning, 1)
    for x in [3, 4] { set_fire(edit state, x, 1) }
    set_status(edit state, 2, :joined(1), :joined(1))
  }) == rule

  // 11.. becomes 111., which stops short of the old ground of the fire that's said to have joined.
  (reach, broken) = each<(Coordinate, Text?)>((2, rule), (3, none))
  expect broken_rule(beside_old_ground(), 0, state => {
    for x in 2..=reach { observe(edit state, x, 4, :burning, 1) }
    set_status(edit state, 2, :joined(1), :joined(1))
  }) == broken
}

test "a name stays on its own ground" {
  // 11 becomes 2.1.
  expect broken_rule(burning_row(2), 0, state => {
    set_fire(edit state, 0, 2)
    put_out(edit state, 1)
    observe(edit state, 2, 0, :burning, 1)
    set_status(edit state, 2, :active, :split(1))
  }) == "a name stays on its own ground"
}

test "a fire doesn't go out as another splits from it" {
  // 1.. becomes ..2.
  (origin_of_2, broken) = each<(FireChange, Text?)>(
    (:started, none),
    (:split(1), "a fire doesn't go out as another splits from it"),
  )

  expect broken_rule(burning_row(1), 0, state => {
    put_out(edit state, 0)
    observe(edit state, 2, 0, :burning, 2)
    set_status(edit state, 2, :active, origin_of_2)
    set_status(edit state, 1, :out, :went_out)
  }) == broken
}

// The top row is 11.2, and then 11.. with fire 2 out.
fn beside_old_ground() -> State {
  var state = burning_row(2)
  for hour in 0..=3 {
    finding: Finding = if hour == 0 { :burning } else { :clear }
    sighting = fire_map.Sighting { x: 3, y: 0, seen_at: Moment.epoch() + 1h * hour, finding }
    _ = fire_map.record(edit state, [sighting], "ani", Moment.epoch())
  }

  state
}

test "a fire isn't left out when its old ground burns again" {
  rule = "a fire isn't left out when its old ground burns again"
  var before = beside_old_ground()
  expect broken_rule(before, 0, state => {
    observe(edit state, 3, 4, :burning, 2)
    set_status(edit state, 2, :active, :rekindled)
  }) is none

  // Nor is the one that it had joined.
  if each(false, true) {
    set_status(edit before, 3, :out, :went_out)
    set_status(edit before, 2, :joined(3), :joined(3))
  }

  expect broken_rule(before, 0, state => {
    for x in [2, 3] { observe(edit state, x, 4, :burning, 1) }
  }) == rule
}

test "a fire that has joined another stays joined" {
  var before = burning_row(1)
  set_status(edit before, 2, :joined(1), :joined(1))
  expect broken_rule(before, 0, state => {
    observe(edit state, 5, 0, :burning, 2)
    set_status(edit state, 2, :active, :rekindled)
  }) == "a fire that has joined another stays joined"
}

test "history is never rewritten" {
  expect broken_rule(burning_row(1), 0, state => state.events.remove(1))
    == "history is never rewritten"
}

test "a square remembers its last spell on fire, and the end of the one before" {
  var state = State {}
  fires: List<FireId?> = [none, 1, 2, none, none, none, 2, 2, none, none]
  for fire in fires { state.queue_square(origin, Square { fire }) }

  // It was on fire at revisions 2, 3, 7 and 8, but the first spell's start is forgotten.
  square = state.square(origin)
  expect List.filled_by(12, i => Int(i)).filter(at => square.may_have_burned(at, at))
    == [0, 1, 2, 3, 7, 8]
  expect not square.may_have_burned(4, 6) and square.may_have_burned(4, 11)
}
