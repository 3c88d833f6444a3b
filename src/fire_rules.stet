// The longer tests that `State.rules` makes of fires. They share no code with tracking.stet, apart
// from the proved functions in grid.stet.
import ./grid { Position }
import ./state { FireId, State }

// The squares that one change added to a fire, and took from it.
data Shift { gained: Set<Position> = Set(), lost: Set<Position> = Set() }

// Whether every fire is in one piece, given that they all were before.
pub fn are_in_one_piece(before: State, after: State) -> Bool {
  shifts(before, after).all((id, shift) => {
    is_small = shift.gained.size + shift.lost.size < after.fire_size(id)
    (is_small and is_joined_nearby(shift, position => after.square(position).fire == id))
      or is_one_piece(Set.of(after.squares_in(id)))
  })
}

fn shifts(before: State, after: State) -> Map<FireId, Shift> {
  var found = Map<FireId, Shift>()
  _ = after.squares.all_changes(before.squares, (position, old_square, new_square) => {
    if old_square?.fire == new_square?.fire { return true }
    if old_square?.fire is some(id) { found.get_or_insert(id, Shift {}).lost.add(position) }
    if new_square?.fire is some(id) { found.get_or_insert(id, Shift {}).gained.add(position) }
    true
  })

  found
}

fn is_one_piece(squares: Set<Position>) -> Bool { grid.connected_groups(squares).size <= 1 }

// Spares most changes a walk over the whole of a large fire. A fire is still in one piece if
// there's a way round each group that it lost, and each group that it gained touches a square that
// it kept. False only means that this couldn't tell.
fn is_joined_nearby(shift: Shift, is_in_fire: fn(Position) -> Bool) -> Bool {
  grid.connected_groups(shift.lost).all(group => {
    is_one_piece(Set.of(border(group, shift.lost).filter(is_in_fire)))
  })
    and grid.connected_groups(shift.gained).all(group => {
      group.any(square => square.neighbors().any(it => not shift.gained.has(it) and is_in_fire(it)))
    })
}

// The squares that touch a group, and aren't among the `changed` ones.
fn border(group: [Position], changed: Set<Position>) -> List<Position> {
  var found = Set<Position>()
  for square in group {
    for neighbor in square.neighbors() {
      if not changed.has(neighbor) { found.add(neighbor) }
    }
  }

  found.keys()
}

// Whether each square that went from one fire to another got there by this change's joins, and then
// its splits.
pub fn are_moves_recorded(before: State, after: State) -> Bool {
  var joined_into = Map<FireId, FireId>(), split_from = Map<FireId, FireId>()
  _ = after.events.all_changes(before.events, (_, _, added) => {
    event = added else return true

    // A fire that's still there hasn't joined another, and one that was there before hasn't split
    // off.
    if event.change is :joined(into) and after.fires.get(event.fire)?.status == :joined(into) {
      joined_into[event.fire] = into
    }

    if event.change is :split(from) and not before.fires.has(event.fire) {
      split_from[event.fire] = from
    }

    true
  })

  after.squares.all_changes(before.squares, (_, old_square, new_square) => {
    (some(from), some(to)) = (old_square?.fire, new_square?.fire) else return true
    from == to or chain(joined_into, from).any(id => chain(split_from, to).has(id))
  })
}

// A fire, and each one that the links lead on to.
fn chain(links: Map<FireId, FireId>, start: FireId) -> List<FireId> {
  var ids: List<FireId> = [start]
  while links.get(ids[ids.size - 1]) is some(next) and not ids.has(next) { ids.push(next) }
  ids
}
