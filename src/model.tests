// A slow model of the map, for tests to compare it with. It's written from README.md and NOTES.md,
// and uses the program's types but calls none of its code.
import random
import ./evidence { Finding, SquareState }
import ./fire_map { Preview, Sighting }
import ./grid { Position }
import ./state { FireChange, FireStatus, Policy }

pub data Model {
  log: List<Sighting> = [],
  required: Int = 3,
  revisit_hours: Int = 24,
  gap_hours: Int = 0,
  margin: Duration = 5m,  // after a sign of burning, in which checks don't count
  fire_at: Map<Position, Int> = Map(),
  last_fire_at: Map<Position, Int> = Map(),  // the fire that each square last went out in
  fire_count: Int = 0,
  history: List<(Int, FireChange, Moment)> = [],
}

// For random observations, so that some are just either side of five minutes apart.
const offsets: List<Duration> = [0s, 0s, 0s, 0s, 1ms, 4m, 5m, 5m + 1ms]

pub fn random_offset(edit rng: random.Rng) -> Duration { offsets[rng.below(offsets.size)] }

// What a square's observations say about it.
pub data Ground {
  state: SquareState = :unvisited,
  last_seen_at: Moment? = none,
  last_burning_at: Moment? = none,
  clear_checks: Int = 0,
  next_check_at: Moment? = none,
  earliest_out_at: Moment? = none,
}

pub fn Model.ground(self, at: Position) -> Ground { @replay(at).0 }

// The times of the checks that count.
pub fn Model.checks(self, at: Position) -> List<Moment> { @replay(at).1 }

// Goes through the observations in order of time, as if each had arrived at once.
fn Model.replay(self, at: Position) -> (Ground, List<Moment>) {
  here = @log.filter(it => it.x == at.x and it.y == at.y)
  var ground = Ground {}, checks = List<Moment>()
  for time in Set.of(here.map(it => it.seen_at)).keys().sorted() {
    found: List<Finding> = here.filter(it => it.seen_at == time).map(it => it.finding)
    ground.last_seen_at = time
    if found.has(:burning) or found.has(:smoldering) {
      ground.state = if found.has(:burning) { :burning } else { :smoldering }
      ground.last_burning_at = time
      checks.clear()
    } else if ground.last_burning_at is some(sign) {
      if time <= sign + @margin or checks.any(it => time < it + 1h * @gap_hours) { continue }
      checks.push(time)
      ground.state = if checks.size >= @required { :out } else { :cooling }
    } else {
      checks.push(time)
      ground.state = :clear
    }
  }

  ground.clear_checks = checks.size
  if ground.state is :cooling {
    var time = checks[checks.size - 1]
    ground.next_check_at = time + 1h * @gap_hours
    for _ in checks.size..@required { time += 1h * @gap_hours }
    ground.earliest_out_at = time
  }

  (ground, checks)
}

pub fn Model.visited(self) -> List<Position> {
  Set.of(@log.map(it => Position { x: it.x, y: it.y })).keys().sorted()
}

pub fn Model.on_fire(self) -> List<Position> {
  @visited().filter(at => @ground(at).state is :burning | :smoldering | :cooling)
}

// The places that are due for another look, each with the time that it fell due.
pub fn Model.due(self, now: Moment) -> List<(Moment, Position)> {
  @on_fire().map(at => (@due_at(at), at)).filter(((due_at, _)) => due_at <= now).sorted()
}

fn Model.due_at(self, at: Position) -> Moment {
  if @checks(at).last() is some(check) {
    return max(check + 1h * @revisit_hours, check + 1h * @gap_hours)
  }

  (@ground(at).last_seen_at else panic("it's on fire")) + 1h * @revisit_hours
}

// A fire is whatever its last event made it.
pub fn Model.status(self, id: Int) -> FireStatus {
  match @history.last_where(event => event.0 == id)?.1 else panic("every fire has an event") {
    :started | :split(_) | :rekindled => :active
    :joined(into) => :joined(into)
    :went_out => :out
  }
}

pub fn Model.squares_in(self, id: Int) -> List<Position> {
  @fire_at.keys().filter(at => @fire_at[at] == id).sorted()
}

pub fn Model.earliest_out_of(self, id: Int) -> Moment? {
  squares = @squares_in(id).map(at => @ground(at))
  if @status(id) is not :active or squares.any(it => it.state is not :cooling) { return none }
  squares.filter_map(it => it.earliest_out_at).max()
}

// What a preview should have said of the policy that made this map from `was`.
pub fn Model.preview_from(self, was: Model) -> Preview {
  Preview {
    policy: Policy {
      required_checks: @required,
      revisit_hours: @revisit_hours,
      check_gap_hours: @gap_hours,
    },
    squares_reopened: @on_fire().count(at => was.ground(at).state is :out),
    squares_put_out: was.on_fire().count(at => @ground(at).state is :out),
    active_fires: pieces(@on_fire()).size,
  }
}

// Brings the fires up to date after one upload or change of policy. It looks at the whole map.
pub fn Model.track_fires(edit self, now: Moment) {
  on_fire = @on_fire()
  (was, patches) = (copy self, pieces(on_fire))
  for at in was.fire_at.keys().filter(at => not on_fire.has(at)) {
    @last_fire_at[at] = was.fire_at[at]
    _ = @fire_at.swap_remove(at)
  }

  // A fire splits if what's left of it is in several patches of the new map.
  old_fires = Set.of(was.fire_at.values()).keys().sorted()
  for id in old_fires {
    shares = patches.map(patch => patch.filter(at => was.fire_at.get(at) == id))
    left = shares.filter(it => not it.is_empty()).sorted_by(it => (-it.size, it[0]))
    for rank, share in left {
      if rank > 0 { @add_fire(share, :split(id), now) }
    }
  }

  // Fires join if they're in the same patch.
  var joins = List<(Int, Int)>(), lone = List<List<Position>>()
  for patch in patches {
    ids = Set.of(patch.filter_map(at => @fire_at.get(at))).keys()
    if was.largest_of(ids) is some(largest) {
      for id in ids.filter(id => id != largest) { joins.push((id, largest)) }
      for at in patch { @fire_at[at] = largest }
    } else {
      lone.push(patch)
    }
  }

  for (id, largest) in joins.sorted() { @history.push((id, :joined(largest), now)) }
  sources = lone.map(
    patch => was.largest_of(
      old_fires.filter(id => was.squares_in(id).any(a => patch.any(b => are_close(a, b))))
    )
  )

  for i, patch in lone {
    if sources[i] is some(source) {
      @move_fire(@known_as(source), patch, now)
    } else {
      ending = old_fires.filter(id => @squares_in(id).is_empty() and not sources.has(id))
      @ignite(patch, ending, now)
    }
  }

  for id in old_fires {
    if @known_as(id) == id and @squares_in(id).is_empty() { @history.push((id, :went_out, now)) }
  }

  // A fire that's out joins the oldest that holds ground of its which has just caught again.
  caught = on_fire.filter(at => not was.fire_at.has(at))
  settled = copy self
  for id in 1..=settled.fire_count {
    if settled.status(id) is not :out { continue }
    ground = caught.filter(at => was.last_fire_at.get(at).map(it => settled.known_as(it)) == id)
    if ground.map(at => settled.fire_at[at]).min() is some(holder) {
      @history.push((id, :joined(holder), now))
    }
  }
}

fn Model.largest_of(self, ids: [Int]) -> Int? { ids.min_by(id => (-@squares_in(id).size, id)) }

fn Model.move_fire(edit self, id: Int, patch: [Position], now: Moment) {
  if not @squares_in(id).is_empty() { return @add_fire(patch, :split(id), now) }
  for at in patch { @fire_at[at] = id }
}

// A patch that touches no fire is a new one, unless its ground has burned before. The `ending`
// fires would otherwise go out in this change.
fn Model.ignite(edit self, patch: [Position], ending: [Int], now: Moment) {
  oldest = patch.filter_map(at => @last_fire_at.get(at)).map(id => @known_as(id)).min()
    else return @add_fire(patch, :started, now)

  if ending.has(oldest) { return @move_fire(oldest, patch, now) }
  if @status(oldest) is :active { return @add_fire(patch, :split(oldest), now) }
  for at in patch { @fire_at[at] = oldest }
  @history.push((oldest, :rekindled, now))
}

fn Model.known_as(self, id: Int) -> Int {
  if @status(id) is :joined(into) { @known_as(into) } else { id }
}

fn Model.add_fire(edit self, squares: [Position], origin: FireChange, now: Moment) {
  @fire_count += 1
  for at in squares { @fire_at[at] = @fire_count }
  @history.push((@fire_count, origin, now))
}

fn are_close(a: Position, b: Position) -> Bool { (a.x - b.x).abs() <= 1 and (a.y - b.y).abs() <= 1 }

// Labels the squares so that two have the same label if there's a path between them.
pub fn label_by_paths(squares: [Position]) -> List<Int> {
  var labels = List.filled_by(squares.size, i => Int(i))
  for i, a in squares {
    for j, b in squares {
      if not are_close(a, b) { continue }
      (kept, dropped) = (labels[i], labels[j])
      labels = labels.map(label => if label == dropped { kept } else { label })
    }
  }

  labels
}

// The connected pieces, largest first, and then by their lowest x and y.
fn pieces(squares: [Position]) -> List<List<Position>> {
  var by_label = Map<Int, List<Position>>()
  for i, label in label_by_paths(squares) { by_label.get_or_insert(label, []).push(squares[i]) }
  by_label.values().map(piece => piece.sorted()).sorted_by(piece => (-piece.size, piece[0]))
}
