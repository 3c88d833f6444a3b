// What one change did to the fires, for fire_rules.stet to judge. It's read from the rows that
// changed, and owes nothing to tracking.stet.
import ./changed_rows { each_change }
import ./grid { Position }
import ./state { FireEvent, FireId, Square, State }

// The squares that one change added to a fire, and took from it.
pub data Shift { gained: Set<Position> = Set(), lost: Set<Position> = Set() }

pub data Effects {
  edited: Set<FireId> = Set(),  // the fires whose own row changed, or that of any of their squares
  shifts: Map<FireId, Shift> = Map(),

  // For each fire that lost squares, the fires that its squares are in now, which may include
  // itself.
  heirs: Map<FireId, Set<FireId>> = Map(),

  // For the squares that are on fire again, the fire that each was last in, or the one which that
  // had joined before this change, and the fire that it's in now.
  retaken: Set<(FireId, FireId)> = Set(),

  // The joins and the splits that the change records.
  joined_into: Map<FireId, FireId> = Map(),
  split_from: Map<FireId, FireId> = Map(),
}

pub fn Effects.of(before: State, after: State) -> Effects {
  var effects = Effects {}
  each_change(before.fires, after.fires, (id, _, _) => { effects.edited.add(id) })
  each_change(before.squares, after.squares, (position, old_square, new_square) => {
    effects.note_square(position, old_square, new_square?.fire)
  })

  each_change(before.events, after.events, (_, _, added) => {
    if added is some(event) { effects.note_event(before, after, event) }
  })

  for id, shift in effects.shifts {
    if 0 < shift.lost.size < before.fire_size(id) { effects.heirs[id].add(id) }
  }

  // Earlier joins are followed here, so that it isn't done again for each square.
  effects.retaken =
    Set.of(effects.retaken.map(((last, holder)) => (known_as(before, last), holder)))
  effects
}

fn Effects.note_square(edit self, position: Position, was: Square?, to: FireId?) {
  from = was?.fire
  if from is some(id) { @edited.add(id) }
  if from == to { return }

  if from is some(id) {
    @shifts.get_or_insert(id, Shift {}).lost.add(position)
    edit heirs = @heirs.get_or_insert(id, Set())
    if to is some(heir) { heirs.add(heir) }
  }

  if to is some(id) {
    @edited.add(id)
    @shifts.get_or_insert(id, Shift {}).gained.add(position)
    if from is none and was?.former_fire is some(last) { @retaken.add((last, id)) }
  }
}

// A fire that's still there hasn't joined another, and one that was there before hasn't split off.
fn Effects.note_event(edit self, before: State, after: State, event: FireEvent) {
  if event.change is :joined(into) and after.fires.get(event.fire)?.status == :joined(into) {
    @joined_into[event.fire] = into
  }

  if event.change is :split(from) and not before.fires.has(event.fire) {
    @split_from[event.fire] = from
  }
}

fn known_as(state: State, id: FireId) -> FireId {
  var current = id
  while state.fire(current).status is :joined(into) { current = into }
  current
}
