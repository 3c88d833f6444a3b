// What a patrol needs to hear about its district: what has changed, and where to look next.
import server/store
import ./grid { Area, Position }
import ./state { District, Square, State }

pub data Changes {
  squares: List<(Position, Square)>,
  cursor: Text,  // where the next download starts
  has_more: Bool,
  is_fresh_start: Bool,  // The cursor wasn't used, so the client has to drop its old copy.
}

// Returns up to `limit` of the district's squares that have changed since `cursor` was given out. A
// square that changes during a download moves past the cursor, so it's repeated and never missed.
pub fn changes_since(state: State, district: District, cursor: Str, limit: Int) -> Changes {
  resumed = revision_in(state, district, cursor)
  var squares = List<(Position, Square)>(), reached = state.revision
  for row in state.squares.all_by(it => it.revision).after(resumed) {
    if not district.area.has(row.key()) { continue }
    if squares.size == limit {
      reached = row.value().revision - 1
      break
    }

    squares.push((row.key(), row.value()))
  }

  Changes {
    squares,
    cursor: "{district.edition}{state.version}-{reached}",
    has_more: reached < state.revision,
    is_fresh_start: resumed is none,
  }
}

// A cursor only says what a client has of one district, as it was drawn at the time, and of one
// version of the map. Following any other would skip squares. That's so even if it stops short of
// what a restore lost, since it may have passed over a square that had moved to a lost revision.
fn revision_in(state: State, district: District, cursor: Str) -> Int? {
  (version, number) = (try cursor.strip_prefix(district.edition)).cut_last('-')
  revision = try (try number).to_int()
  if 0 <= revision <= (try state.revision_of(version)) { revision } else { none }
}

pub data DuePlace { position: Position, square: Square, due_at: Moment }

// Returns a page of the places that are due for another look, longest overdue first. Time alone
// makes a place due, so this list can't be followed by a cursor as changes are.
pub fn due_places(
  state: State,
  area: Area,
  now: Moment,
  from: Str,
  limit: Int,
) -> store.Page<DuePlace> {
  interval = 1h * state.policy.revisit_hours
  overdue = state.squares.all_by(it => it.last_seen_on_fire).through(now - interval)
  overdue.page(from, limit, (position, square) => {
    if not area.has(position) { return none }
    last_seen_at = square.evidence.last_seen_at else panic("the index has only visited squares")
    some(DuePlace { position, square, due_at: last_seen_at + interval })
  })
}
