// The rules on fires and their history, which every change has to pass. They share no code with
// tracking.stet, apart from the proved functions in grid.stet.
import server/saved_state { Tx }
import ./fire_effects { Effects, Shift }
import ./grid { Position }
import ./state { FireId, State }

pub fn check_fires(before: State, after: State, edit tx: Tx) {
  effects = Effects.of(before, after)
  tx.guard_rule(
    "touching squares are in the same fire",
    after.squares.all_changes(before.squares, (position, _, _) => shares_its_fire(after, position)),
  )

  tx.guard_rule("a fire is in one piece", are_in_one_piece(after, effects))

  tx.guard_rule(
    "a fire is active exactly while it has squares",
    effects.edited.all(id => is_active_if_it_has_squares(after, id)),
  )

  tx.guard_rule(
    "a fire keeps its name, and has an event for each change",
    after.fires.all_changes(before.fires, (id, old_fire, new_fire) => {
      (old_fire is none or old_fire?.name == new_fire?.name)
        and after.events.count_by(it => it.fire, id) > before.events.count_by(it => it.fire, id)
    }),
  )

  tx.guard_rule(
    "a square only changes fires by a join or a split that's on record",
    are_moves_recorded(effects),
  )

  tx.guard_rule("fires that join end up as one", are_joins_real(before, effects))
  tx.guard_rule("a name stays on its own ground", do_names_stay(after, effects))

  tx.guard_rule(
    "a fire doesn't go out as another splits from it",
    do_split_fires_go_on(before, after, effects),
  )

  tx.guard_rule(
    "a fire isn't left out when its old ground burns again",
    are_old_fires_reopened(after, effects),
  )

  tx.guard_rule(
    "a fire that has joined another stays joined",
    after.fires.all_old_rows(before.fires, fire => fire.status is not :joined(_)),
  )
}

pub fn check_events(before: State, after: State, edit tx: Tx) {
  kept_history = tx.keeps_rule(
    "history is never rewritten",
    after.events.all_old_rows(before.events, _ => false),
  )
  proved require kept_history
}

fn shares_its_fire(state: State, position: Position) -> Bool {
  id = state.square(position).fire else return true
  position.neighbors().all(neighbor => (state.square(neighbor).fire else id) == id)
}

fn is_active_if_it_has_squares(state: State, id: FireId) -> Bool {
  state.fires.get(id) is some(found) and (found.status is :active) == (state.fire_size(id) > 0)
}

// Whether every fire is in one piece, given that they all were before.
fn are_in_one_piece(after: State, effects: Effects) -> Bool {
  effects.shifts.all((id, shift) => {
    is_small = shift.gained.size + shift.lost.size < after.fire_size(id)
    (is_small and is_joined_nearby(shift, position => after.square(position).fire == id))
      or is_one_piece(Set.of(after.squares_in(id)))
  })
}

fn is_one_piece(squares: Set<Position>) -> Bool { grid.connected_groups(squares).size <= 1 }

// Spares most changes a walk over the whole of a large fire. A fire is still in one piece if
// there's a way round each group that it lost, and each group that it gained touches a square that
// it kept. False only means that this couldn't tell.
fn is_joined_nearby(shift: Shift, is_in_fire: fn(Position) -> Bool) -> Bool {
  grid.connected_groups(shift.lost).all(group => {
    is_one_piece(Set.of(border(group, shift.lost).filter(is_in_fire)))
  })
    and grid.connected_groups(shift.gained).all(group => {
      group.any(square => square.neighbors().any(it => not shift.gained.has(it) and is_in_fire(it)))
    })
}

// The squares that touch a group, and aren't among the `changed` ones.
fn border(group: [Position], changed: Set<Position>) -> List<Position> {
  var found = Set<Position>()
  for square in group {
    for neighbor in square.neighbors() {
      if not changed.has(neighbor) { found.add(neighbor) }
    }
  }

  found.keys()
}

// Whether each fire that's recorded as joining another now shares a fire with it. A piece that has
// just split off stands for the fire that it came from. A fire with nothing left burning may join
// one that its old ground has caught in.
fn are_joins_real(before: State, effects: Effects) -> Bool {
  Effects { heirs, retaken, joined_into, split_from, .. } = effects
  joined_into.all((id, into) => {
    if [id, into].all(side => has_passed(heirs, split_from.get(side) else side, into)) {
      return true
    }

    is_spent = if heirs.get(id) is some(ids) { ids.is_empty() } else { before.fire_size(id) == 0 }
    is_spent and retaken.has((id, into))
  })
}

fn has_passed(heirs: Map<FireId, Set<FireId>>, from: FireId, to: FireId) -> Bool {
  if heirs.get(from) is some(ids) { ids.has(to) } else { from == to }
}

// Whether each fire that's still burning somewhere has kept some of that ground, or has joined
// another.
fn do_names_stay(after: State, effects: Effects) -> Bool {
  effects.heirs.all((id, heirs) => {
    heirs.is_empty() or heirs.has(id) or after.fires.get(id)?.status is some(:joined(_))
  })
}

// Whether no fire goes out in the change in which another splits from it. That one is on its
// ground, and should have kept its name.
fn do_split_fires_go_on(before: State, after: State, effects: Effects) -> Bool {
  parents = Set.of(effects.split_from.values())
  after.events.all_changes(before.events, (_, _, added) => {
    not (added is some(event) and event.change is :went_out and parents.has(event.fire))
  })
}

// Whether no square that's on fire again leaves its old fire shown as out.
fn are_old_fires_reopened(after: State, effects: Effects) -> Bool {
  effects.retaken.all(((old_fire, _)) => after.fire(old_fire).status is not :out)
}

// Whether each square that went from one fire to another got there by one of this change's splits,
// one of its joins, or a split and then a join.
fn are_moves_recorded(effects: Effects) -> Bool {
  Effects { joined_into, split_from, .. } = effects
  var recorded = Set.of(joined_into.map((id, into) => (id, into)))
  for piece, from in split_from { recorded.add((from, joined_into.get(piece) else piece)) }

  effects.heirs.all((from, heirs) => heirs.all(to => from == to or recorded.has((from, to))))
}
