// The edits to squares that a change has worked out, but hasn't saved yet. The store takes
// quadratic time over a change that writes many indexed rows twice. So a square's new summary and
// its new fire wait here, however often they're edited, and `save` writes the square once.
import ./evidence { Evidence }
import ./grid { Position }
import ./state { FireId, Square, State }

pub type Draft {
  pub readonly summaries: Map<Position, Evidence> = Map(),
  pub readonly fires: Map<Position, FireId?> = Map(),  // A square that has gone out has none.
}

pub fn Draft.new() -> Draft { Draft {} }

// The square as it will be saved.
pub fn Draft.square(self, state: State, position: Position) -> Square {
  var square = state.square(position)
  if @summaries.get(position) is some(summary) { square.evidence = summary }
  if @fires.get(position) is some(fire) {
    if fire is none and square.fire is some(id) { square.former_fire = id }
    square.fire = fire
  }

  square
}

// The fire that the square will be in.
pub fn Draft.fire_at(self, state: State, position: Position) -> FireId? {
  if @fires.get(position) is some(fire) { fire } else { state.square(position).fire }
}

// A fire's saved squares, without those that have left it since.
pub fn Draft.squares_left_in(self, state: State, id: FireId) -> List<Position> {
  claim every position in result { @fire_at(state, position) == id }

  var squares = state.squares_in(id)
  squares.retain(position => not @fires.has(position))
  squares
}

pub fn Draft.set_summary(edit self, position: Position, summary: Evidence) {
  @summaries[position] = summary
}

pub fn Draft.set_fire(edit self, positions: [Position], fire: FireId?) {
  claim every it: Position {
    @fires.get(it) == if positions.has(it) { some(fire) } else { (old self).fires.get(it) }
  }

  for position in positions { @fires[position] = fire }
}

// Sends the squares that were bound for one of these fires to the one that it maps to instead.
pub fn Draft.redirect(edit self, to: Map<FireId, FireId>) {
  claim every it: Position {
    @fires.has(it) == (old self).fires.has(it)
      and (@fires.get(it) is some(none)) == ((old self).fires.get(it) is some(none))
  }

  for _, edit fire in @fires {
    if fire is some(id) and to.get(id) is some(other) { fire = other }
  }
}

// Phones download squares in the order that they're saved. That's the order in which they were
// first given a fire or put out, and then come those with just a new summary. `put_square` skips
// the ones that have theirs by then.
pub fn Draft.save(self, edit state: State) {
  claim state.keeps_records_of(old state)
  claim state.queues_edits_since(old state)
  claim every it: Position { @is_saved_at(it, state, old state) }

  for position, _ in @fires {
    invariant every it: Position {
      if @fires.has(it) and not _rest.has(it) {
        @is_saved_at(it, state, old state)
      } else {
        state.square(it) == (old state).square(it)
      }
    }

    state.queue_square(position, @square(state, position))
  }

  for position, summary in @summaries {
    invariant every it: Position {
      if @fires.has(it) or not _rest.has(it) {
        @is_saved_at(it, state, old state)
      } else {
        state.square(it) == (old state).square(it)
      }
    }

    state.put_square(position, Square { ..state.square(position), evidence: summary })
  }
}

// Whether the square has the summary and the fire that were drafted, or else those that it had.
spec fn Draft.is_saved_at(self, position: Position, state: State, was: State) -> Bool {
  saved = state.square(position)
  saved.evidence == (@summaries.get(position) else was.square(position).evidence)
    and saved.fire == @fire_at(was, position)
}
