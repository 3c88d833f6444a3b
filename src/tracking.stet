// Keeps each fire's identity as squares catch and go out, and records what happens to it.
import ./evidence { Evidence }
import ./grid { Position }
import ./state { Fire, FireChange, FireEvent, FireId, FireStatus, Square, State }

// Summaries that have yet to be saved. A square's is saved along with its new fire, since the store
// takes quadratic time over a change that writes many indexed rows twice.
pub type Recounts = Map<Position, Evidence>

// The new fire of each square that has split off. For the same reason, it's only saved once it's
// known whether that fire joins another.
type Offshoots = Map<Position, FireId>

// Tracking leaves the observations and past events alone, changes a summary only to its recount,
// and puts each square that it edits in line for download.
spec fn only_moves_fires(state: State, was: State, recounts: Recounts) -> Bool {
  identical(state.reports, was.reports)
    and state.policy == was.policy
    and state.keeps_history_of(was)
    and state.queues_edits_since(was)
    and every position: Position {
      seen = state.square(position).evidence
      seen == was.square(position).evidence or recounts.get(position) == seen
    }
}

// The steps that only record what happened to a fire.
spec fn leaves_squares(state: State, was: State) -> Bool {
  identical(state.reports, was.reports)
    and identical(state.squares, was.squares)
    and state.revision == was.revision
    and state.policy == was.policy
    and state.keeps_history_of(was)
}

fn recounted(state: State, recounts: Recounts, position: Position) -> Square {
  square = state.square(position)
  Square { ..square, evidence: recounts.get(position) else square.evidence }
}

// Brings the fires up to date, given each square whose state may have changed, and saves the
// `recounts`.
pub fn update_fires(
  edit state: State,
  changed: [Position],
  now: Moment,
  recounts: Recounts = Map(),
) {
  claim only_moves_fires(state, old state, recounts)
  claim every position, summary in recounts { state.square(position).evidence == summary }
  claim every position: Position {
    if changed.has(position) {
      state.has_fire_if_on_fire(position)
    } else {
      state.is_in_a_fire(position) == (old state).is_in_a_fire(position)
    }
  }

  var caught = Set<Position>(), went_out = List<Position>()
  for at, position in changed {
    invariant every it: Position {
      caught.has(it)
        == (changed[..at].has(it)
          and not state.is_in_a_fire(it)
          and state.state_of(recounted(state, recounts, it)).is_on_fire)
    }

    invariant every it: Position {
      went_out.has(it)
        == (changed[..at].has(it)
          and state.is_in_a_fire(it)
          and not state.state_of(recounted(state, recounts, it)).is_on_fire)
    }

    square = recounted(state, recounts, position)
    match (square.fire, state.state_of(square).is_on_fire) {
      (none, true) => caught.add(position)
      (some(_), false) => went_out.push(position)
      else => {}
    }
  }

  // Only ground that stays on fire can connect two fires, and only a piece that's really cut off
  // can split from one. So the splits and joins are worked out once the squares that went out are
  // gone.
  groups = largest_first(caught)
  nearby = groups.map(group => fires_touching(state, group))
  sizes = Map.of(Set.of(nearby.flat_map(ids => ids)).keys(), id => (id, state.fire_size(id)))
  shrunk = put_out(edit state, went_out, recounts)
  offshoots = divide(edit state, shrunk, groups, now)
  grow(edit state, groups, nearby, shrunk, offshoots, sizes, recounts, now)

  // This comes after growing, so a fire that moves to the next square in one upload is still that
  // fire.
  for id in shrunk {
    if state.fire(id).status is :active and state.fire_size(id) == 0 {
      record_change(edit state, id, :went_out, now)
    }
  }

  join_old_fires(edit state, caught.keys(), now)
  save_recounts(edit state, recounts)
}

// Saves those whose squares haven't changed fires.
fn save_recounts(edit state: State, recounts: Recounts) {
  claim only_moves_fires(state, old state, recounts)
  claim state.has_extent_of(old state)
  claim every position, summary in recounts { state.square(position).evidence == summary }

  for position, _ in recounts {
    invariant only_moves_fires(state, old state, recounts)
    invariant state.has_extent_of(old state)
    invariant every it, summary in recounts {
      _rest.has(it) or state.square(it).evidence == summary
    }

    state.put_square(position, recounted(state, recounts, position))
  }
}

// A fire that's out joins the one that its ground has caught in, or the oldest of several.
fn join_old_fires(edit state: State, caught: [Position], now: Moment) {
  claim leaves_squares(state, old state)

  retaken = Set.of(caught.filter_map(position => {
    square = state.square(position)
    (try square.former_fire, try square.fire)
  }))

  joins = retaken.map(((former, holder)) => (after_joins(state, former), holder))
  for (id, holder) in joins.sorted() {
    if state.fire(id).status is :out { record_change(edit state, id, :joined(holder), now) }
  }
}

// Takes the squares out of their fires, and returns those fires, oldest first.
fn put_out(edit state: State, positions: [Position], recounts: Recounts) -> List<FireId> {
  claim only_moves_fires(state, old state, recounts)
  claim every it: Position {
    state.is_in_a_fire(it) == ((old state).is_in_a_fire(it) and not positions.has(it))
  }

  var shrunk = Set<FireId>()
  for at, position in positions {
    invariant only_moves_fires(state, old state, recounts)
    invariant every it: Position {
      state.is_in_a_fire(it) == ((old state).is_in_a_fire(it) and not positions[..at].has(it))
    }

    square = recounted(state, recounts, position)
    id = square.fire else panic("only a square that's in a fire goes out")
    state.put_square(position, Square { ..square, fire: none, former_fire: id })
    shrunk.add(id)
  }

  shrunk.keys().sorted()
}

// A fire that has lost squares is its largest remaining piece, and each other piece is a new fire.
// Pieces count as one if the `groups` that have just caught connect them again.
fn divide(edit state: State, shrunk: [FireId], groups: [List<Position>], now: Moment) -> Offshoots {
  claim leaves_squares(state, old state)
  claim every position, _ in result { state.is_in_a_fire(position) }

  var offshoots = Offshoots()
  broken = shrunk.filter(id => grid.connected_groups(Set.of(state.squares_in(id))).size > 1)
  if broken.is_empty() { return offshoots }

  patch_at = number_patches(state, broken, groups)
  for id in broken {
    invariant every position, _ in offshoots { state.is_in_a_fire(position) }

    for piece in pieces_of(state, id, patch_at)[1..] {
      offshoot = new_fire(edit state, :split(id), now)
      for position in piece { offshoots[position] = offshoot }
    }
  }

  offshoots
}

// A fire's squares in each patch, largest piece first.
fn pieces_of(state: State, id: FireId, patch_at: Map<Position, Int>) -> List<List<Position>> {
  claim every piece in result {
    every position in piece { state.is_in_a_fire(position) }
  }

  pieces = state.squares_in(id).group_by(position => patch_at[position]).values()
  pieces.sorted_by(piece => (-piece.size, piece[0]))
}

// Numbers the squares of these fires so that two have the same number if they'll be connected once
// the groups are on fire, even by way of another fire.
fn number_patches(state: State, fires: [FireId], groups: [List<Position>]) -> Map<Position, Int> {
  var ids = Set.of(fires), squares = Set<Position>()
  for group in groups {
    ids.extend(fires_touching(state, group))
    squares.extend(group)
  }

  for id in ids { squares.extend(state.squares_in(id)) }

  var numbers = Map<Position, Int>()
  for number, patch in grid.connected_groups(squares) {
    for position in patch { numbers[position] = number }
  }

  numbers
}

// The sizes that the map last showed for some fires.
type Sizes = Map<FireId, Int>

// Puts the largest fire first, or the oldest in a tie. A piece that has only just split off has no
// size there, so its name, which nobody has heard, gives way to any other.
fn seniority(sizes: Sizes, id: FireId) -> (Int, FireId) { (-(sizes.get(id) else 0), id) }

// Puts each group that has just caught into a fire, joins the fires that the groups connect, and
// saves the `offshoots`.
// `nearby` has the fires that each group touched before any square went out.
fn grow(
  edit state: State,
  groups: [List<Position>],
  nearby: [List<FireId>],
  shrunk: [FireId],
  offshoots: Offshoots,
  sizes: Sizes,
  recounts: Recounts,
  now: Moment,
) {
  proved require every position, _ in offshoots { state.is_in_a_fire(position) }
  claim only_moves_fires(state, old state, recounts)
  claim every position: Position {
    state.is_in_a_fire(position)
      == ((old state).is_in_a_fire(position) or any group in groups { group.has(position) })
  }

  touched = groups.map(group => fires_touching(state, group, offshoots))
  survivors = choose_survivors(touched, sizes)
  for position, id in offshoots {
    invariant state.has_extent_of(old state)

    set_fire(edit state, [position], survivors.get(id) else id, recounts)
  }

  for id in survivors.keys().sorted() {
    if survivors[id] == id { continue }
    set_fire(edit state, state.squares_in(id), survivors[id], recounts)
    record_change(edit state, id, :joined(survivors[id]), now)
  }

  // A fire may go out if it has lost squares, and has no group to move to.
  sources = nearby.map(ids => ids.min_by(id => seniority(sizes, id)))
  var may_end = Set.of(shrunk)
  for at, source in sources {
    if touched[at].is_empty() and source is some(id) { may_end.swap_remove(id) }
  }

  for at, group in groups {
    fire = if touched[at].first() is some(id) {
      survivors[id]
    } else if sources[at] is some(source) {
      fire_that_moved(edit state, source, now)
    } else {
      fire_for_lone_group(edit state, group, edit may_end, now)
    }

    set_fire(edit state, group, fire, recounts)
  }
}

// Given the fires that each group touches, returns the fire that each of those becomes part of,
// which is the most senior that it's now connected to.
fn choose_survivors(touched: [List<FireId>], sizes: Sizes) -> Map<FireId, FireId> {
  var links = Map<FireId, List<FireId>>()
  for ids in touched {
    for id in ids {
      links.get_or_insert(id, []).push(ids[0])
      links.get_or_insert(ids[0], []).push(id)
    }
  }

  var survivors = Map<FireId, FireId>()
  for largest in links.keys().sorted_by(id => seniority(sizes, id)) {
    var reached: List<FireId> = [largest]
    while reached.pop() is some(id) {
      if survivors.has(id) { continue }
      survivors[id] = largest
      reached.extend(links[id])
    }
  }

  survivors
}

fn fires_touching(state: State, group: [Position], offshoots: Offshoots = Map()) -> List<FireId> {
  var found = Set<FireId>()
  for position in group {
    for neighbor in position.neighbors() {
      if (offshoots.get(neighbor) else state.square(neighbor).fire) is some(id) { found.add(id) }
    }
  }

  found.keys()
}

// A group beside ground that has just gone out is that ground's fire, which has moved. If that's
// still burning elsewhere, it has split.
fn fire_that_moved(edit state: State, source: FireId, now: Moment) -> FireId {
  claim leaves_squares(state, old state)

  id = after_joins(state, source)
  if state.fire_size(id) == 0 { id } else { new_fire(edit state, :split(id), now) }
}

// Peat burns on underground, so ground that's on fire again is taken to be the fire that it was
// before, or the oldest if there were several. If that's still burning elsewhere, it has split. If
// it would otherwise go out in this change, it carries on there instead.
fn fire_for_lone_group(
  edit state: State,
  group: [Position],
  edit may_end: Set<FireId>,
  now: Moment,
) -> FireId {
  claim leaves_squares(state, old state)

  former_fires = Set.of(group.filter_map(position => state.square(position).former_fire))
  former = former_fires.map(id => after_joins(state, id)).min()
    else return new_fire(edit state, :started, now)

  if may_end.swap_remove(former) and state.fire_size(former) == 0 { return former }
  if state.fire(former).status is :active { return new_fire(edit state, :split(former), now) }
  record_change(edit state, former, :rekindled, now)
  former
}

// A fire only joins one that's active, and is never active again, so the joins can't form a loop.
fn after_joins(state: State, id: FireId) -> FireId {
  var current = id
  while state.fire(current).status is :joined(into) { current = into }
  current
}

// Ties go by position, so names don't depend on the order of the observations within an upload.
fn largest_first(squares: Set<Position>) -> List<List<Position>> {
  claim every it: Position {
    squares.has(it) == any group in result { group.has(it) }
  }

  var groups = grid.connected_groups(squares)
  for edit group in groups { group.sort() }
  groups.sort_by(group => (-group.size, group[0]))
  groups
}

fn set_fire(edit state: State, positions: [Position], fire: FireId, recounts: Recounts) {
  claim only_moves_fires(state, old state, recounts)
  claim every position: Position {
    state.is_in_a_fire(position) == ((old state).is_in_a_fire(position) or positions.has(position))
  }

  for position in positions {
    var square = recounted(state, recounts, position)
    square.fire = fire
    state.put_square(position, square)
  }
}

// Trees of the peat swamp forest, which are easy to tell apart over a radio.
const trees: List<Text> = ["Ramin", "Jelutung", "Meranti", "Kempas", "Pulai", "Tumih", "Gelam"]

fn new_fire(edit state: State, origin: FireChange, now: Moment) -> FireId {
  claim leaves_squares(state, old state)

  id = state.fires.size() + 1
  state.fires.insert(id, Fire { name: "{trees[(id - 1) % trees.size]} {id}", status: :active })
  record_change(edit state, id, origin, now)
  id
}

fn record_change(edit state: State, id: FireId, change: FireChange, now: Moment) {
  claim leaves_squares(state, old state)

  state.fires.put(id, Fire { ..state.fire(id), status: status_after(change) })
  state.events.insert(state.events.size() + 1, FireEvent { fire: id, change, recorded_at: now })
}

fn status_after(change: FireChange) -> FireStatus {
  match change {
    :started | :split(_) | :rekindled => :active
    :joined(into) => :joined(into)
    :went_out => :out
  }
}
