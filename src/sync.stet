// The squares of its district that a phone needs, to bring its copy up to date.
import ./cursors { Progress }
import ./grid { Area, Position }
import ./state { District, Square, State }

pub data Changes {
  squares: List<(Position, Square)>,
  cursor: Text,  // where the next download starts
  has_more: Bool,
  is_fresh_start: Bool,  // The cursor wasn't used, so the client has to drop its old copy.
}

// Returns up to `limit` of the district's squares that have changed since `cursor` was given out.
pub fn full_page(state: State, district: District, cursor: Str, limit: Int) -> Changes {
  claim are_current(result.squares, state, district.area)

  resumed = cursors.read_full(state, district, cursor)
  (squares, reached) = read_page(state, district.area, resumed else 0, limit, _ => true)
  Changes {
    squares,
    cursor: cursors.write_full(state, district, reached),
    has_more: reached < state.revision,
    is_fresh_start: resumed is none,
  }
}

// The same without those that aren't on fire, unless the phone may think that they are. It starts
// afresh if there are over `max_out` of those, and they outnumber the ones on fire.
pub fn light_page(
  state: State,
  district: District,
  cursor: Str,
  limit: Int,
  max_out: Int = 500,
) -> Changes {
  claim are_current(result.squares, state, district.area)

  var resumed = cursors.read_light(state, district, cursor)
  if resumed is some(sent) { resumed = if_cheap(state, district.area, sent, max_out) }
  progress = resumed
    else Progress { reached: 0, began: state.revision, cheap_until: state.revision }
  (squares, reached) =
    read_page(state, district.area, progress.reached, limit, it => is_listed(progress, it))
  Changes {
    squares,
    cursor: cursors.write_light(state, district, Progress { ..progress, reached }),
    has_more: reached < state.revision,
    is_fresh_start: resumed is none,
  }
}

// Whether each square is in the area, and is as it's saved.
spec fn are_current(squares: [(Position, Square)], state: State, area: Area) -> Bool {
  every (position, square) in squares { area.has(position) and square == state.square(position) }
}

// Returns the first `limit` wanted squares that changed after a revision, and the revision that
// they bring a phone up to. A square that changes during a download moves past that, so it's
// repeated and never missed.
fn read_page(
  state: State,
  area: Area,
  revision: Int,
  limit: Int,
  is_wanted: fn(Square) -> Bool,
) -> (List<(Position, Square)>, Int) {
  claim are_current(result.0, state, area)

  var squares = List<(Position, Square)>()
  for row in state.squares.all_by(it => it.revision).after(revision) {
    if not area.has(row.key()) { continue }
    square = row.value()
    if not is_wanted(square) { continue }
    if squares.size == limit { return (squares, square.revision - 1) }
    squares.push((row.key(), square))
  }

  (squares, state.revision)
}

// ## What a light download lists

// Whether the square is on fire, or earlier pages may have left the phone showing it so.
fn is_listed(progress: Progress, square: Square) -> Bool {
  square.fire is not none
    or square.may_have_burned(progress.began, progress.reached)
    or (progress.finished is some(revision) and square.may_have_burned(revision, revision))
}

// Returns none if the rest of this light download has too many squares that are out. Otherwise it
// notes how long that's sure to hold, so that each page doesn't have to read all the later ones.
fn if_cheap(state: State, area: Area, progress: Progress, max_out: Int) -> Progress? {
  if state.revision <= progress.cheap_until { return progress }

  (out, listed_on_fire) = count_remaining(state, area, progress)
  var allowed = max(max_out, listed_on_fire)
  if out > allowed { allowed = max(max_out, count_on_fire(state, area)) }
  if out > allowed { return none }

  // A revision changes one square, so at worst one more is out, and one fewer is on fire.
  Progress { ..progress, cheap_until: state.revision + (allowed - out) / 2 }
}

// The squares that are out, and those on fire, that the remaining pages would list. Each page can
// add to those that the phone may have, so this takes pages of one square, which list the most.
fn count_remaining(state: State, area: Area, progress: Progress) -> (Int, Int) {
  var page = progress, out = 0, on_fire = 0
  for row in state.squares.all_by(it => it.revision).after(progress.reached) {
    if not area.has(row.key()) { continue }
    square = row.value()
    if not is_listed(page, square) { continue }
    if out + on_fire > 0 { page.reached = square.revision - 1 }
    if square.fire is none { out += 1 } else { on_fire += 1 }
  }

  (out, on_fire)
}

fn count_on_fire(state: State, area: Area) -> Int {
  var count = 0
  for row in state.squares.all_by(it => it.fire) {
    if area.has(row.key()) { count += 1 }
  }

  count
}
