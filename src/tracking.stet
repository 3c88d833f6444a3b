// Keeps each fire's identity as squares catch and go out, and records what happens to it.
//
// Nothing here saves a square. So at every step, the squares in `state` are in the fires that they
// had before this change, and `draft` has their new ones. Fires and events go straight to `state`.
import ./draft { Draft }
import ./grid { Position }
import ./state { Fire, FireChange, FireEvent, FireId, FireStatus, State }

// Whether all that has changed is the fires' own rows, and any new events.
spec fn only_records(state: State, was: State) -> Bool {
  state.keeps_records_of(was)
    and identical(state.squares, was.squares)
    and state.revision == was.revision
}

spec fn will_be_in_a_fire(state: State, draft: Draft, position: Position) -> Bool {
  draft.fire_at(state, position) is not none
}

// Whether the drafts have the same summaries, and leave the same squares in one fire or another.
spec fn only_moves_squares(state: State, draft: Draft, was: Draft) -> Bool {
  identical(draft.summaries, was.summaries) and every it: Position {
    will_be_in_a_fire(state, draft, it) == will_be_in_a_fire(state, was, it)
  }
}

// Brings the fires up to date, given each square whose state may have changed, and a draft with any
// summaries that aren't saved yet. It adds the squares' new fires to that, for the caller to save.
pub fn update_fires(edit state: State, edit draft: Draft, changed: [Position], now: Moment) {
  require draft.fires.is_empty()
  claim only_records(state, old state)
  claim identical(draft.summaries, (old draft).summaries)
  claim every it: Position {
    will_be_in_a_fire(state, draft, it)
      == if changed.has(it) {
        state.state_of((old draft).square(state, it)).is_on_fire
      } else {
        state.is_in_a_fire(it)
      }
  }

  Turnover { caught, went_out, losses } = find_turnover(state, draft, changed)
  caught_groups = largest_first(caught)

  // Only ground that stays on fire can connect two fires, and only a piece that's really cut off
  // can split from one. So the squares that went out go first, then the splits, and then the joins.
  draft.set_fire(went_out, none)
  var emptied = Set.of(losses.keys().filter(id => losses[id] == state.fire_size(id)))
  shrunk = losses.keys().filter(id => not emptied.has(id)).sorted()
  divide(edit state, edit draft, shrunk, caught_groups, now)

  groups = caught_groups.map(squares => survey(state, draft, squares))
  join_connected_fires(edit state, edit draft, groups, now)
  place_groups(edit state, edit draft, groups, edit emptied, now)
  for id in emptied.keys().sorted() { record_change(edit state, id, :went_out, now) }
  join_old_fires(edit state, draft, caught, now)
}

// ## What has caught and gone out

// `losses` is how many of each fire's squares went out, if any did.
data Turnover { caught: Set<Position>, went_out: List<Position>, losses: Map<FireId, Int> }

fn find_turnover(state: State, draft: Draft, changed: [Position]) -> Turnover {
  claim is_turnover_of(changed, result.caught, result.went_out, state, draft)

  var caught = Set<Position>(), went_out = List<Position>(), losses = Map<FireId, Int>()
  for at, position in changed {
    invariant is_turnover_of(changed[..at], caught, went_out, state, draft)

    square = draft.square(state, position)
    match (square.fire, state.state_of(square).is_on_fire) {
      (none, true) => caught.add(position)
      (some(id), false) => {
        went_out.push(position)
        losses.increment(id)
      }
      else => {}
    }
  }

  Turnover { caught, went_out, losses }
}

spec fn is_turnover_of(
  changed: [Position],
  caught: Set<Position>,
  went_out: [Position],
  state: State,
  draft: Draft,
) -> Bool {
  every it: Position {
    square = draft.square(state, it)
    (had_fire, is_on_fire) = (square.fire is not none, state.state_of(square).is_on_fire)
    caught.has(it) == (changed.has(it) and not had_fire and is_on_fire)
      and went_out.has(it) == (changed.has(it) and had_fire and not is_on_fire)
  }
}

// Ties go by position, so names don't depend on the order of the observations within an upload.
fn largest_first(squares: Set<Position>) -> List<List<Position>> {
  claim every it: Position {
    squares.has(it) == any group in result { group.has(it) }
  }

  var groups = grid.connected_groups(squares)
  for edit group in groups { group.sort() }
  groups.sort_by(group => (-group.size, group[0]))
  groups
}

// Connected squares that have just caught, and what's around them.
data Group {
  squares: List<Position>,
  touches: List<FireId>,  // the fires that are still burning beside it
  moved_from: FireId?,    // If there are none, the most senior that has just gone out beside it.
}

fn survey(state: State, draft: Draft, squares: [Position]) -> Group {
  claim result.squares == squares

  var burning = Set<FireId>(), gone = Set<FireId>()
  for position in squares {
    for neighbor in position.neighbors() {
      was = state.square(neighbor).fire else continue
      if draft.fire_at(state, neighbor) is some(id) { burning.add(id) } else { gone.add(was) }
    }
  }

  moved_from = if burning.is_empty() {
    gone.keys().min_by(id => seniority(state, id))
  } else {
    none
  }

  Group { squares, touches: burning.keys(), moved_from }
}

// Puts the fire that was largest before this change first, or the oldest in a tie. A piece that has
// only just split off had no size, so its name, which nobody has heard, gives way to any other.
fn seniority(state: State, id: FireId) -> (Int, FireId) { (-state.fire_size(id), id) }

// ## Splits

// A fire that has lost squares is its largest remaining piece, and each other piece is a new fire.
// Pieces count as one if the squares that have just `caught` connect them again.
fn divide(
  edit state: State,
  edit draft: Draft,
  shrunk: [FireId],
  caught: [List<Position>],
  now: Moment,
) {
  claim only_records(state, old state)
  claim only_moves_squares(state, draft, old draft)

  broken =
    shrunk.filter(id => grid.connected_groups(Set.of(draft.squares_left_in(state, id))).size > 1)
  if broken.is_empty() { return }

  patch_at = number_patches(state, draft, broken, caught)
  for id in broken {
    pieces = pieces_of(state, draft, id, patch_at)
    for piece in pieces[1..] { draft.set_fire(piece, new_fire(edit state, :split(id), now)) }
  }
}

// A fire's squares in each patch, largest piece first.
fn pieces_of(
  state: State,
  draft: Draft,
  id: FireId,
  patch_at: Map<Position, Int>,
) -> List<List<Position>> {
  claim every piece in result {
    every position in piece { will_be_in_a_fire(state, draft, position) }
  }

  pieces = draft.squares_left_in(state, id).group_by(position => patch_at[position]).values()
  pieces.sorted_by(piece => (-piece.size, piece[0]))
}

// Numbers the squares of these fires so that two have the same number if they'll be connected once
// those that have `caught` are on fire, even by way of another fire.
fn number_patches(
  state: State,
  draft: Draft,
  fires: [FireId],
  caught: [List<Position>],
) -> Map<Position, Int> {
  var ids = Set.of(fires), squares = Set<Position>()
  for group in caught {
    ids.extend(survey(state, draft, group).touches)
    squares.extend(group)
  }

  for id in ids { squares.extend(draft.squares_left_in(state, id)) }

  var numbers = Map<Position, Int>()
  for number, patch in grid.connected_groups(squares) {
    for position in patch { numbers[position] = number }
  }

  numbers
}

// ## Joins

// Each fire that the groups connect to a more senior one joins it.
fn join_connected_fires(edit state: State, edit draft: Draft, groups: [Group], now: Moment) {
  claim only_records(state, old state)
  claim only_moves_squares(state, draft, old draft)

  survivors = choose_survivors(state, groups)
  draft.redirect(survivors)  // A piece that has just split off has its squares only in the draft.
  for id in survivors.keys().sorted() {
    if survivors[id] == id { continue }
    draft.set_fire(draft.squares_left_in(state, id), survivors[id])
    record_change(edit state, id, :joined(survivors[id]), now)
  }
}

// Returns the fire that each of those which a group touches becomes part of. That's the most senior
// that it's now connected to.
fn choose_survivors(state: State, groups: [Group]) -> Map<FireId, FireId> {
  var links = Map<FireId, List<FireId>>()
  for group in groups {
    for id in group.touches {
      links.get_or_insert(id, []).push(group.touches[0])
      links.get_or_insert(group.touches[0], []).push(id)
    }
  }

  var survivors = Map<FireId, FireId>()
  for (_, largest) in links.keys().map(id => seniority(state, id)).sorted() {
    var reached: List<FireId> = [largest]
    while reached.pop() is some(id) {
      if survivors.has(id) { continue }
      survivors[id] = largest
      reached.extend(links[id])
    }
  }

  survivors
}

// A fire that's out joins the one that its ground has caught in, or the oldest of several.
fn join_old_fires(edit state: State, draft: Draft, caught: Set<Position>, now: Moment) {
  claim only_records(state, old state)

  retaken = Set.of(caught.filter_map(position => {
    (try state.square(position).former_fire, try draft.fire_at(state, position))
  }))

  joins = retaken.map(((former, holder)) => (after_joins(state, former), holder))
  for (id, holder) in joins.sorted() {
    if state.fire(id).status is :out { record_change(edit state, id, :joined(holder), now) }
  }
}

// A fire only joins one that's active, and is never active again, so the joins can't form a loop.
fn after_joins(state: State, id: FireId) -> FireId {
  var current = id
  while state.fire(current).status is :joined(into) { current = into }
  current
}

// ## A fire for each group

// The `emptied` fires have lost all their squares. One that carries on in a group is taken out of
// that set, so the rest go out.
fn place_groups(
  edit state: State,
  edit draft: Draft,
  groups: [Group],
  edit emptied: Set<FireId>,
  now: Moment,
) {
  claim only_records(state, old state)
  claim identical(draft.summaries, (old draft).summaries)
  claim every it: Position {
    will_be_in_a_fire(state, draft, it)
      == (will_be_in_a_fire(state, old draft, it) or any group in groups { group.squares.has(it) })
  }

  moving = Set.of(groups.filter_map(group => group.moved_from))
  for group in groups {
    fire = if group.touches.first() is some(id) {
      after_joins(state, id)
    } else if group.moved_from is some(source) {
      fire_that_moved(edit state, source, edit emptied, now)
    } else {
      fire_for_lone_group(edit state, group.squares, moving, edit emptied, now)
    }

    draft.set_fire(group.squares, fire)
  }
}

// A group beside ground that has just gone out is that ground's fire, which has moved. If that's
// still burning elsewhere, it has split.
fn fire_that_moved(
  edit state: State,
  source: FireId,
  edit emptied: Set<FireId>,
  now: Moment,
) -> FireId {
  claim only_records(state, old state)

  id = after_joins(state, source)
  if emptied.swap_remove(id) { id } else { new_fire(edit state, :split(id), now) }
}

// Peat burns on underground, so ground that's on fire again is taken to be the fire that it was
// before, or the oldest if there were several. If that's still burning elsewhere, or is `moving` to
// another group, it has split. If it would otherwise go out in this change, it carries on here.
fn fire_for_lone_group(
  edit state: State,
  squares: [Position],
  moving: Set<FireId>,
  edit emptied: Set<FireId>,
  now: Moment,
) -> FireId {
  claim only_records(state, old state)

  former_fires = Set.of(squares.filter_map(position => state.square(position).former_fire))
  former = former_fires.map(id => after_joins(state, id)).min()
    else return new_fire(edit state, :started, now)

  if not moving.has(former) and emptied.swap_remove(former) { return former }
  if state.fire(former).status is :active { return new_fire(edit state, :split(former), now) }
  record_change(edit state, former, :rekindled, now)
  former
}

// ## Names and history

// Trees of the peat swamp forest, which are easy to tell apart over a radio.
const trees: List<Text> = ["Ramin", "Jelutung", "Meranti", "Kempas", "Pulai", "Tumih", "Gelam"]

fn new_fire(edit state: State, origin: FireChange, now: Moment) -> FireId {
  claim only_records(state, old state)

  id = state.fires.size() + 1
  state.fires.insert(id, Fire { name: "{trees[(id - 1) % trees.size]} {id}", status: :active })
  record_change(edit state, id, origin, now)
  id
}

fn record_change(edit state: State, id: FireId, change: FireChange, now: Moment) {
  claim only_records(state, old state)

  state.fires.put(id, Fire { ..state.fire(id), status: status_after(change) })
  state.events.insert(state.events.size() + 1, FireEvent { fire: id, change, recorded_at: now })
}

fn status_after(change: FireChange) -> FireStatus {
  match change {
    :started | :split(_) | :rekindled => :active
    :joined(into) => :joined(into)
    :went_out => :out
  }
}
