// What a patrol needs to hear about its district: what has changed, and where to look next.
import server/store
import ./grid { Area, Coordinate, Position }
import ./state { District, DueKey, Square, State }

pub data Changes {
  squares: List<(Position, Square)>,
  cursor: Text,  // where the next download starts
  has_more: Bool,
  is_fresh_start: Bool,  // The cursor wasn't used, so the client has to drop its old copy.
}

// Returns up to `limit` of the district's squares that have changed since `cursor` was given out. A
// square that changes during a download moves past the cursor, so it's repeated and never missed.
pub fn changes_since(state: State, district: District, cursor: Str, limit: Int) -> Changes {
  resumed = revision_in(state, district, cursor)
  var squares = List<(Position, Square)>(), reached = state.revision
  for row in state.squares.all_by(it => it.revision).after(resumed) {
    if not district.area.has(row.key()) { continue }
    if squares.size == limit {
      reached = row.value().revision - 1
      break
    }

    squares.push((row.key(), row.value()))
  }

  Changes {
    squares,
    cursor: "{district.edition}{state.version}-{reached}",
    has_more: reached < state.revision,
    is_fresh_start: resumed is none,
  }
}

// A cursor only says what a client has of one district, as it was drawn at the time, and of one
// version of the map. Following any other would skip squares. That's so even if it stops short of
// what a restore lost, since it may have passed over a square that had moved to a lost revision.
fn revision_in(state: State, district: District, cursor: Str) -> Int? {
  (version, number) = (try cursor.strip_prefix(district.edition)).cut_last('-')
  revision = try (try number).to_int()
  if 0 <= revision <= (try state.revision_of(version)) { revision } else { none }
}

pub data DuePlace { position: Position, square: Square, due_at: Moment }

// Returns a page of the places that are due for another look, longest overdue first. Time alone
// makes a place due, so this list can't be followed by a cursor as changes are.
pub fn due_places(
  state: State,
  area: Area,
  now: Moment,
  from: Str,
  limit: Int,
) -> store.Page<DuePlace> {
  policy = state.policy
  waits = [1h * policy.revisit_hours, 1h * max(policy.revisit_hours, policy.check_gap_hours)]
  var passed = read_bookmarks(from)
  var queues = [
    state.squares.all_by(it => it.last_seen_unchecked).after(passed[0]).through(now - waits[0]),
    state.squares.all_by(it => it.last_check_cooling).after(passed[1]).through(now - waits[1]),
  ]

  // Each queue is in order of due time, so this merges them.
  var heads = [queues[0].next()?.walk_key(), queues[1].next()?.walk_key()]
  var items = List<DuePlace>()
  loop {
    i = match (heads[0], heads[1]) {
      (none, none) => return store.Page { items, next: none }
      (some(a), some(b)) => if (a.0 + waits[0], a.1) < (b.0 + waits[1], b.1) { 0 } else { 1 }
      (some(_), none) => 0
      (none, some(_)) => 1
    }

    (since, position) = heads[i] else panic("that queue has a head")
    if area.has(position) {
      if items.size == limit { return store.Page { items, next: write_bookmarks(passed) } }
      items.push(DuePlace { position, square: state.square(position), due_at: since + waits[i] })
    }

    passed[i] = (since, position)
    heads[i] = queues[i].next()?.walk_key()
  }
}

// A page starts after the last key that was passed in each queue. Unlike a due time, those don't
// move when `revisit_hours` changes between two pages.
fn write_bookmarks(passed: [DueKey?; 2]) -> Text {
  passed
    .map(key => if key is some((time, at)) { "{time.micros()}_{at.x}_{at.y}" } else { "" })
    .join(".")
}

// A queue starts from its beginning if its bookmark can't be read, which skips nothing.
fn read_bookmarks(text: Str) -> [DueKey?; 2] {
  (first, second) = text.cut('.')
  [read_bookmark(first), read_bookmark(second else "")]
}

fn read_bookmark(text: Str) -> DueKey? {
  [some(micros), some(x), some(y)] = text.split('_').map(part => part.to_int()) else return none
  (
    try Moment.checked_from_micros(micros),
    Position { x: try Coordinate.of(x), y: try Coordinate.of(y) },
  )
}
