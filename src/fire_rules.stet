// The rules on fires and their history, which every change has to pass. They share no code with
// tracking.stet, apart from the proved functions in grid.stet.
import server/saved_state { Tx }
import ./grid { Position }
import ./state { FireId, State }

pub fn check_fires(before: State, after: State, edit tx: Tx) {
  tx.guard_rule(
    "touching squares are in the same fire",
    after.squares.all_changes(before.squares, (position, _, _) => shares_its_fire(after, position)),
  )

  tx.guard_rule("a fire is in one piece", are_in_one_piece(before, after))

  tx.guard_rule(
    "a fire is active exactly while it has squares",
    affected_fires(before, after).all(id => is_active_if_it_has_squares(after, id)),
  )

  tx.guard_rule(
    "a fire keeps its name, and has an event for each change",
    after.fires.all_changes(before.fires, (id, old_fire, new_fire) => {
      (old_fire is none or old_fire?.name == new_fire?.name)
        and after.events.count_by(it => it.fire, id) > before.events.count_by(it => it.fire, id)
    }),
  )

  tx.guard_rule(
    "a square only changes fires by a join or a split that's on record",
    are_moves_recorded(before, after),
  )

  tx.guard_rule("fires that join end up as one", are_joins_real(before, after))
  tx.guard_rule("a name stays on its own ground", do_names_stay(before, after))

  tx.guard_rule(
    "a fire doesn't go out as another splits from it",
    do_split_fires_go_on(before, after),
  )

  tx.guard_rule(
    "a fire isn't left out when its old ground burns again",
    are_old_fires_reopened(before, after),
  )

  tx.guard_rule(
    "a fire that has joined another stays joined",
    after.fires.all_old_rows(before.fires, fire => fire.status is not :joined(_)),
  )
}

pub fn check_events(before: State, after: State, edit tx: Tx) {
  kept_history = tx.keeps_rule(
    "history is never rewritten",
    after.events.all_old_rows(before.events, _ => false),
  )
  proved require kept_history
}

fn shares_its_fire(state: State, position: Position) -> Bool {
  id = state.square(position).fire else return true
  position.neighbors().all(neighbor => (state.square(neighbor).fire else id) == id)
}

// The fires that were edited, or gained or lost a square. Counting a large fire's squares is too
// slow to repeat for each square.
fn affected_fires(before: State, after: State) -> Set<FireId> {
  var ids = Set<FireId>()
  _ = after.fires.all_changes(before.fires, (id, _, _) => {
    ids.add(id)
    true
  })

  _ = after.squares.all_changes(before.squares, (_, old_square, new_square) => {
    if old_square?.fire is some(id) { ids.add(id) }
    if new_square?.fire is some(id) { ids.add(id) }
    true
  })

  ids
}

fn is_active_if_it_has_squares(state: State, id: FireId) -> Bool {
  state.fires.get(id) is some(found) and (found.status is :active) == (state.fire_size(id) > 0)
}

// The squares that one change added to a fire, and took from it.
data Shift { gained: Set<Position> = Set(), lost: Set<Position> = Set() }

// Whether every fire is in one piece, given that they all were before.
fn are_in_one_piece(before: State, after: State) -> Bool {
  shifts(before, after).all((id, shift) => {
    is_small = shift.gained.size + shift.lost.size < after.fire_size(id)
    (is_small and is_joined_nearby(shift, position => after.square(position).fire == id))
      or is_one_piece(Set.of(after.squares_in(id)))
  })
}

fn shifts(before: State, after: State) -> Map<FireId, Shift> {
  var found = Map<FireId, Shift>()
  _ = after.squares.all_changes(before.squares, (position, old_square, new_square) => {
    if old_square?.fire == new_square?.fire { return true }
    if old_square?.fire is some(id) { found.get_or_insert(id, Shift {}).lost.add(position) }
    if new_square?.fire is some(id) { found.get_or_insert(id, Shift {}).gained.add(position) }
    true
  })

  found
}

fn is_one_piece(squares: Set<Position>) -> Bool { grid.connected_groups(squares).size <= 1 }

// Spares most changes a walk over the whole of a large fire. A fire is still in one piece if
// there's a way round each group that it lost, and each group that it gained touches a square that
// it kept. False only means that this couldn't tell.
fn is_joined_nearby(shift: Shift, is_in_fire: fn(Position) -> Bool) -> Bool {
  grid.connected_groups(shift.lost).all(group => {
    is_one_piece(Set.of(border(group, shift.lost).filter(is_in_fire)))
  })
    and grid.connected_groups(shift.gained).all(group => {
      group.any(square => square.neighbors().any(it => not shift.gained.has(it) and is_in_fire(it)))
    })
}

// The squares that touch a group, and aren't among the `changed` ones.
fn border(group: [Position], changed: Set<Position>) -> List<Position> {
  var found = Set<Position>()
  for square in group {
    for neighbor in square.neighbors() {
      if not changed.has(neighbor) { found.add(neighbor) }
    }
  }

  found.keys()
}

// Whether each fire that's recorded as joining another now shares a fire with it. A piece that has
// just split off stands for the fire that it came from. A fire with nothing left burning may join
// one that its old ground has caught in.
fn are_joins_real(before: State, after: State) -> Bool {
  (joined_into, split_from) = links(before, after)
  heirs = heirs_of_fires(before, after)
  apart = joined_into.filter((id, into) => {
    not [id, into].all(side => has_passed(heirs, split_from.get(side) else side, into))
  })

  if apart.is_empty() { return true }
  retaken = retaken_ground(before, after)
  apart.all((id, into) => {
    is_spent = if heirs.get(id) is some(ids) { ids.is_empty() } else { before.fire_size(id) == 0 }
    is_spent and retaken.has((id, into))
  })
}

// Whether each fire that's still burning somewhere has kept some of that ground, or has joined
// another.
fn do_names_stay(before: State, after: State) -> Bool {
  heirs_of_fires(before, after).all((id, heirs) => {
    heirs.is_empty() or heirs.has(id) or after.fires.get(id)?.status is some(:joined(_))
  })
}

// Whether no fire goes out in the change in which another splits from it. That one is on its
// ground, and should have kept its name.
fn do_split_fires_go_on(before: State, after: State) -> Bool {
  (_, split_from) = links(before, after)
  parents = Set.of(split_from.values())
  after.events.all_changes(before.events, (_, _, added) => {
    not (added is some(event) and event.change is :went_out and parents.has(event.fire))
  })
}

// Whether no square that's on fire again leaves its old fire shown as out.
fn are_old_fires_reopened(before: State, after: State) -> Bool {
  retaken_ground(before, after).all(((old_fire, _)) => after.fire(old_fire).status is not :out)
}

// For the squares that are on fire again, the fire that each was last in, or the one which that had
// joined before this change, and the fire that it's in now.
fn retaken_ground(before: State, after: State) -> Set<(FireId, FireId)> {
  var pairs = Set<(FireId, FireId)>()
  _ = after.squares.all_changes(before.squares, (_, old_square, new_square) => {
    if old_square?.fire is not none { return true }
    (some(last), some(holder)) = (old_square?.former_fire, new_square?.fire) else return true
    pairs.add((last, holder))
    true
  })

  Set.of(pairs.map(((last, holder)) => (known_as(before, last), holder)))
}

fn known_as(state: State, id: FireId) -> FireId {
  var current = id
  while state.fire(current).status is :joined(into) { current = into }
  current
}

// For each fire that lost squares, the fires that its squares are in now, which may include itself.
fn heirs_of_fires(before: State, after: State) -> Map<FireId, Set<FireId>> {
  var heirs = Map<FireId, Set<FireId>>(), lost = Map<FireId, Int>()
  _ = after.squares.all_changes(before.squares, (_, old_square, new_square) => {
    id = old_square?.fire else return true
    if new_square?.fire == id { return true }
    lost.increment(id)
    edit ids = heirs.get_or_insert(id, Set())
    if new_square?.fire is some(heir) { ids.add(heir) }
    true
  })

  for id, count in lost {
    if count < before.fire_size(id) { heirs[id].add(id) }
  }

  heirs
}

fn has_passed(heirs: Map<FireId, Set<FireId>>, from: FireId, to: FireId) -> Bool {
  if heirs.get(from) is some(ids) { ids.has(to) } else { from == to }
}

// Whether each square that went from one fire to another got there by one of this change's splits,
// one of its joins, or a split and then a join.
fn are_moves_recorded(before: State, after: State) -> Bool {
  (joined_into, split_from) = links(before, after)
  var recorded = Set.of(joined_into.map((id, into) => (id, into)))
  for piece, from in split_from { recorded.add((from, joined_into.get(piece) else piece)) }

  after.squares.all_changes(before.squares, (_, old_square, new_square) => {
    (some(from), some(to)) = (old_square?.fire, new_square?.fire) else return true
    from == to or recorded.has((from, to))
  })
}

// The joins and the splits that a change records.
fn links(before: State, after: State) -> (Map<FireId, FireId>, Map<FireId, FireId>) {
  var joined_into = Map<FireId, FireId>(), split_from = Map<FireId, FireId>()
  _ = after.events.all_changes(before.events, (_, _, added) => {
    event = added else return true

    // A fire that's still there hasn't joined another, and one that was there before hasn't split
    // off.
    if event.change is :joined(into) and after.fires.get(event.fire)?.status == :joined(into) {
      joined_into[event.fire] = into
    }

    if event.change is :split(from) and not before.fires.has(event.fire) {
      split_from[event.fire] = from
    }

    true
  })

  (joined_into, split_from)
}
