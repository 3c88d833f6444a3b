// Plays random uploads, policies and downloads on a small map, and compares it with a slow model.
import random
import server/saved_state
import ./due
import ./evidence { Evidence }
import ./grid { Area }
import ./model { Ground, Model, label_by_paths, random_offset }
import ./phones { Phone }
import ./state { commander_role, District, FireId }
import ./views { SquareView }

const width = 5
const height = 3
const last_day = 8

fn all_positions() -> List<Position> {
  List.filled_by(width * height, i => Position { x: i % width, y: i / width })
}

fn on_day(day: Int) -> Moment { Moment.epoch() + 24h * day }

fn expect_same_square(shown: SquareView, at: Position, model: Model) {
  SquareView {
    x,
    y,
    state,
    fire,
    last_seen_at,
    last_burning_at,
    clear_checks,
    next_check_at,
    earliest_out_at,
  } = shown

  expect x == at.x and y == at.y
  expect Ground {
    state,
    last_seen_at,
    last_burning_at,
    clear_checks,
    next_check_at,
    earliest_out_at,
  } == model.ground(at)

  expect (fire is not none) == (state is :burning | :smoldering | :cooling)
}

fn expect_same_map(state: State, model: Model) {
  for at in all_positions() {
    expect_same_square(views.square(state, at, state.square(at)), at, model)
  }

  on_fire = model.on_fire()
  labels = label_by_paths(on_fire)
  for i, a in on_fire {
    for j, b in on_fire {
      expect (state.square(a).fire == state.square(b).fire) == (labels[i] == labels[j])
    }
  }

  expect state.fires.all().values().count(fire => fire.status is :active) == Set.of(labels).size
}

// The fires have exactly the model's squares, statuses and events, and no two share a name.
fn expect_same_fires(state: State, model: Model) {
  history = state.events.all().values().map(it => (it.fire, it.change, it.recorded_at))
  expect history == model.history
  expect state.fires.size() == model.fire_count
  expect Set.of(state.fires.all().values().map(fire => fire.name)).size == model.fire_count
  for id in 1..=model.fire_count {
    expect state.fire(id).status == model.status(id)
    expect state.squares_in(id) == model.squares_in(id)
    expect state.earliest_out_of(id) == model.earliest_out_of(id)
    for at in model.squares_in(id) {
      expect views.square(state, at, state.square(at)).fire
        == views.FireLabel { id, name: state.fire(id).name }
    }
  }
}

fn expect_rules_hold(before: State, after: State) {
  var tx = saved_state.fake_tx("dewi", on_day(last_day), commander_role)
  saved_state.run_rules(before, after, edit tx)
  expect tx.broken_rule.map(rule => "{rule.text()}") == none
}

// The store takes quadratic time over squares that one change writes twice. An upload observes few,
// so it may write those for their summary and again for their fire. Each write is a revision.
fn expect_squares_written_once(before: State, after: State) {
  changed = after.squares.all_by(it => it.revision).after(before.revision).keys()
  excused = changed.count(at => {
    after.reports.count_under(at) > before.reports.count_under(at)
      and after.square(at).fire != before.square(at).fire
  })

  expect after.revision - before.revision <= changed.size + excused
}

// A square only changes fires by the joins and splits that were just recorded.
fn expect_history_explains(before: State, after: State) {
  events = after.events.all().after(before.events.size()).values()
  for at in all_positions() {
    was = before.square(at).fire else continue
    var heirs: List<FireId> = [was]
    for event in events {
      if event.change is :joined(into) and heirs.has(event.fire) { heirs.push(into) }
      if event.change is :split(from) and heirs.has(from) { heirs.push(event.fire) }
    }

    if after.square(at).fire is some(id) { expect heirs.has(id) }
  }
}

const area = Area { min_x: 1, min_y: 1, max_x: 3, max_y: 2 }
const district = District { area, edition: "first" }

fn is_in_district(at: Position) -> Bool { at.x is 1..=3 and at.y is 1..=2 }

// A phone that has had its last page has these squares, as the map shows them now.
fn expect_same_copy(phone: Phone, wanted: [Position], state: State, model: Model) {
  expect phone.squares.keys().sorted() == wanted.filter(is_in_district)
  for at, kept in phone.squares {
    expect_same_square(kept, at, model)
    expect kept == views.square(state, at, state.square(at))
  }
}

fn download_full_page(edit phone: Phone, state: State, model: Model) {
  if not phone.download(state, 2).has_more {
    expect_same_copy(phone, model.visited(), state, model)
  }
}

// A phone that asks for light downloads, and what would excuse sending it a square that's out.
type LightUser {
  phone: Phone = Phone { district, is_light: true },

  // What was on fire when it last finished a download, or from this one's first page to its latest.
  may_have: Set<Position> = Set(),
  gone_out: List<Position> = [],         // each time that a square has gone out since then
  between_pages: Set<Position>? = none,  // what has been on fire since a page that wasn't the last
}

fn LightUser.download(edit self, state: State, model: Model, limit: Int) {
  is_new = @phone.cursor.is_empty()
  changes = @phone.download(state, limit)
  on_fire = model.on_fire().filter(is_in_district)
  expect changes.is_fresh_start == is_new
  expect changes.squares.size == limit or (changes.squares.size < limit and not changes.has_more)

  listed = Set.of(changes.squares.map(it => it.0))
  full = Phone { district }.next_page(state, width * height).squares
  expect changes.squares == full.filter(((at, _)) => listed.has(at))
  for at in listed.filter(at => not on_fire.has(at)) {
    expect not changes.is_fresh_start
    expect @may_have.has(at) or @gone_out.count(it => it == at) >= 2
  }

  expect_only_whole_cursor_works(state, changes.cursor)
  @may_have.extend(on_fire)
  if @between_pages is some(burned) { @may_have.add_all(burned) }
  @between_pages = if changes.has_more { Set() } else { none }
  if changes.has_more { return }

  expect_same_copy(@phone, on_fire, state, model)
  (@may_have, @gone_out) = (Set.of(on_fire), [])
}

// No part of a light cursor is taken for a cursor, even by a phone that has gone over to full ones.
fn expect_only_whole_cursor_works(state: State, cursor: Str) {
  for length in 0..cursor.size {
    for is_light in [true, false] {
      phone = Phone { district, is_light, cursor: cursor[..length] }
      expect phone.next_page(state, 1).is_fresh_start
    }
  }
}

// After each change, some phones download a page, and now and then one is replaced by a new one.
fn use_light_phones(
  edit rng: random.Rng,
  edit users: List<LightUser>,
  state: State,
  was: Model,
  model: Model,
) {
  gone_out = was.fire_at.keys().filter(at => not model.fire_at.has(at))
  for idleness, edit user in users {
    if rng.below(12) == 0 { user = LightUser {} }
    if not user.phone.cursor.is_empty() { user.gone_out.extend(gone_out) }
    if edit user.between_pages is some(burned) { burned.extend(model.fire_at.keys()) }
    if rng.below(idleness + 1) == 0 { user.download(state, model, rng.below(3) + 1) }
  }
}

// Follows the pages to their end.
fn expect_same_due_places(state: State, model: Model, now: Moment, limit: Int) {
  var listed = List<(Moment, Position)>(), from = ""
  loop {
    page = due.due_places(state, area, now, from, limit)
    expect page.items.size <= limit
    for place in page.items {
      expect_same_square(views.square(state, place.position, place.square), place.position, model)
      listed.push((place.due_at, place.position))
    }

    from = page.next else break
  }

  expect listed == model.due(now).filter(((_, at)) => is_in_district(at))
}

// Many observations are a whole number of days old, so these make places fall due just as they're
// listed.
const intervals: List<Int> = [1, 24, 25, 72, 8_760]
const delays: List<Duration> = [0s, 1h - 1ms, 1h, 24h - 1ms, 24h, 8_760h]

// With these, checks often come just at the end of the gap, or just before it.
const gaps: List<Int> = [0, 0, 1, 24, 25, 48, 72, 720]

// Each part is often left as it is.
fn random_policy(edit rng: random.Rng, edit model: Model) -> Policy {
  if rng.below(3) > 0 { model.required = rng.below(3) + 1 }
  if rng.below(3) > 0 { model.revisit_hours = intervals[rng.below(intervals.size)] }
  if rng.below(3) > 0 { model.gap_hours = gaps[rng.below(gaps.size)] }
  Policy {
    required_checks: model.required,
    revisit_hours: model.revisit_hours,
    check_gap_hours: model.gap_hours,
  }
}

// Clear checks are common and tend to be late, so that fires go out as well as spread.
fn random_sighting(edit rng: random.Rng) -> Sighting {
  finding: Finding = match rng.below(6) {
    0 => :burning
    1 => :smoldering
    else => :clear
  }

  day = rng.below(last_day + 1)
  seen_at =
    on_day(if finding is :clear { day } else { rng.below(day + 1) }) + random_offset(edit rng)
  Sighting { x: rng.below(width), y: rng.below(height), seen_at, finding }
}

test "the map, its history and its downloads agree with a slow model" (seed: u64) {
  set_time_limit(120s)
  var rng = random.new(seed), state = State.new(), model = Model {}, phone = Phone { district }
  for _ in 0..25 {
    before = copy state
    if rng.below(5) == 0 {
      was = copy model
      policy = random_policy(edit rng, edit model)
      expect preview(state, policy, on_day(last_day)) == model.preview_from(was)
      set_policy(edit state, policy, on_day(last_day))
    } else {
      sightings = List.filled_by(rng.below(8), _ => random_sighting(edit rng))
      model.log.extend(sightings)
      _ = record(edit state, sightings, "ani", on_day(last_day))
    }

    model.track_fires(on_day(last_day))
    expect_rules_hold(before, state)
    expect_squares_written_once(before, state)
    expect_same_map(state, model)
    expect_same_fires(state, model)
    expect_history_explains(before, state)
    for delay in delays {
      expect_same_due_places(state, model, on_day(last_day) + delay, rng.below(7) + 1)
    }

    for _ in 0..rng.below(3) { download_full_page(edit phone, state, model) }
  }

  // The same observations give the same map in another order, and in other batches.
  var shuffled = copy model.log, replayed = State.new()
  rng.shuffle(edit shuffled)
  replayed.policy = state.policy
  for batch in shuffled.chunks(rng.below(50) + 1) {
    _ = record(edit replayed, batch, "budi", on_day(last_day))
  }

  expect_same_map(replayed, model)
}

// Above, few squares are left to change after the first steps. Here each day's findings are new, so
// one change often joins, splits and rekindles several fires at once.
test "fires that keep changing shape have the model's names and history" (seed: u64) {
  set_time_limit(120s)
  var rng = random.new(seed), state = State.new(), model = Model {}
  (columns, rows) = (rng.below(8) + 3, rng.below(5) + 1)
  for day in 0..16 {
    before = copy state
    if day == 0 or rng.below(6) == 0 {
      was = copy model
      model.required = if model.required == 1 { 2 } else { 1 }
      model.gap_hours = 48 * rng.below(2)
      policy = Policy { required_checks: model.required, check_gap_hours: model.gap_hours }
      expect preview(state, policy, on_day(day)) == model.preview_from(was)
      set_policy(edit state, policy, on_day(day))
    } else {
      sightings = List.filled_by(rng.below(columns * rows * 2), _ => Sighting {
        x: rng.below(columns),
        y: rng.below(rows),
        seen_at: on_day(day),
        finding: if rng.below(4) == 0 { :burning } else { :clear },
      })

      model.log.extend(sightings)
      _ = record(edit state, sightings, "ani", on_day(day))
    }

    model.track_fires(on_day(day))
    expect_rules_hold(before, state)
    expect_squares_written_once(before, state)
    expect_same_fires(state, model)
    expect_history_explains(before, state)
  }
}

// Each day's findings are new, and few checks are needed, so squares keep catching and going out.
test "a light phone ends up with what's on fire, and isn't sent other ground" (seed: u64) {
  set_time_limit(120s)
  var rng = random.new(seed), state = State.new(), model = Model {}
  var users = List.filled(4, LightUser {})
  for day in 0..40 {
    was = copy model
    if day == 0 or rng.below(6) == 0 {
      (model.required, model.gap_hours) = (rng.below(2) + 1, 48 * rng.below(2))
      policy = Policy { required_checks: model.required, check_gap_hours: model.gap_hours }
      set_policy(edit state, policy, on_day(day))
    } else {
      sightings = List.filled_by(rng.below(8), _ => Sighting {
        x: rng.below(4),
        y: rng.below(2) + 1,
        seen_at: on_day(day),
        finding: if rng.below(4) == 0 { :burning } else { :clear },
      })

      model.log.extend(sightings)
      _ = record(edit state, sightings, "ani", on_day(day))
    }

    model.track_fires(on_day(day))
    use_light_phones(edit rng, edit users, state, was, model)
  }
}

// Saves an upload as an earlier release did, by taking each summary from a model with no margin.
fn record_without_margin(edit state: State, edit model: Model, sightings: [Sighting]) {
  now = on_day(last_day)
  model.log.extend(sightings)
  model.track_fires(now)
  positions = add_reports(edit state, sightings, "ani", now).0.keys()
  for at in positions {
    Ground { last_seen_at, last_burning_at, clear_checks, .. } = model.ground(at)
    had_flames = evidence.summarize(state.observations_of(at), 0).had_flames
    summary = Evidence { last_seen_at, last_sign_at: last_burning_at, had_flames, clear_checks }
    state.put_square(at, Square { ..state.square(at), evidence: summary })
  }

  save_with_fires(edit state, Draft(), positions, now)
}

test "recounting an earlier release's map is one change, as in the model" (seed: u64) {
  set_time_limit(120s)
  var rng = random.new(seed), state = State.new(), phone = Phone { district }
  var model = Model { required: rng.below(2) + 1, margin: 0s }
  state.policy.required_checks = model.required
  for _ in 0..8 {
    sightings = List.filled_by(rng.below(12), _ => Sighting {
      ..random_sighting(edit rng),
      seen_at: on_day(0) + 1m * rng.below(12),
    })

    record_without_margin(edit state, edit model, sightings)
    for _ in 0..rng.below(3) { download_full_page(edit phone, state, model) }
  }

  before = copy state
  recount_checks(edit state, on_day(last_day + 1))
  model.margin = 5m
  model.track_fires(on_day(last_day + 1))
  expect_rules_hold(before, state)
  expect_squares_written_once(before, state)
  expect_same_map(state, model)
  expect_same_fires(state, model)
  for _ in all_positions() { download_full_page(edit phone, state, model) }
}
