// The places that are due for another look.
import server/store
import ./grid { Area, Coordinate, Position }
import ./state { DueKey, Square, State }

pub data DuePlace { position: Position, square: Square, due_at: Moment }

// Returns a page of the places that are due, longest overdue first. Time alone makes a place due,
// so this list can't be followed by a cursor as changes are.
pub fn due_places(
  state: State,
  area: Area,
  now: Moment,
  from: Str,
  limit: Int,
) -> store.Page<DuePlace> {
  revisit = 1h * state.policy.revisit_hours
  cooling_wait = max(revisit, 1h * state.policy.check_gap_hours)
  start = Bookmarks.parse(from)
  var unchecked =
    Queue(state.squares.all_by(it => it.last_seen_unchecked), revisit, start.unchecked, now)
  var cooling =
    Queue(state.squares.all_by(it => it.last_check_cooling), cooling_wait, start.cooling, now)

  var items = List<DuePlace>()
  loop {
    edit queue = if unchecked.is_ahead_of(cooling) { unchecked } else { cooling }
    (due_at, position) = queue.first_due() else return store.Page { items, next: none }
    if area.has(position) {
      if items.size == limit { break }
      items.push(DuePlace { position, square: state.square(position), due_at })
    }

    queue.advance()
  }

  next = Bookmarks { unchecked: unchecked.passed, cooling: cooling.passed }
  store.Page { items, next: next.text() }
}

type Rows = store.Iter<Position, Square, store.InMemory, store.ByIndex<DueKey>>

// The due squares of one index. They all have the same wait, so they're in order of due time.
type Queue { rows: Rows, wait: Duration, head: DueKey?, passed: DueKey? }

fn Queue.new(take index: Rows, wait: Duration, passed: DueKey?, now: Moment) -> Queue {
  var rows = index.after(passed).through(now - wait)
  head = rows.next()?.walk_key()
  Queue { rows, wait, head, passed }
}

// When its first square fell due, and that square.
fn Queue.first_due(self) -> (Moment, Position)? {
  (since, position) = try @head
  (since + @wait, position)
}

fn Queue.is_ahead_of(self, other: Queue) -> Bool {
  first = @first_due() else return false
  if other.first_due() is some(others) { first < others } else { true }
}

fn Queue.advance(edit self) {
  @passed = @head
  @head = @rows.next()?.walk_key()
}

// A page starts after the last key that was passed in each queue. Unlike a due time, those don't
// move when `revisit_hours` changes between two pages. As text they're UNCHECKED.COOLING, and each
// is MICROSECONDS_X_Y, or empty for the queue's beginning.
data Bookmarks { unchecked: DueKey?, cooling: DueKey? }

fn Bookmarks.text(self) -> Text { "{write_bookmark(@unchecked)}.{write_bookmark(@cooling)}" }

// A queue starts from its beginning if its bookmark can't be read, which skips nothing.
fn Bookmarks.parse(text: Str) -> Bookmarks {
  (unchecked, cooling) = text.cut('.')
  Bookmarks { unchecked: read_bookmark(unchecked), cooling: read_bookmark(cooling else "") }
}

fn write_bookmark(key: DueKey?) -> Text {
  if key is some((time, at)) { "{time.micros()}_{at.x}_{at.y}" } else { "" }
}

fn read_bookmark(text: Str) -> DueKey? {
  [some(micros), some(x), some(y)] = text.split('_').map(part => part.to_int()) else return none
  (
    try Moment.checked_from_micros(micros),
    Position { x: try Coordinate.of(x), y: try Coordinate.of(y) },
  )
}
