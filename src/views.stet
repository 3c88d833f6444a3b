// How squares and fires' names appear in replies.
import json { Json }
import ./evidence { SquareState }
import ./grid { Position }
import ./state { FireId, Square, State }

pub data FireLabel { id: FireId, name: Text }

pub fn label(state: State, id: FireId) -> FireLabel { FireLabel { id, name: state.fire(id).name } }

pub data SquareView {
  x: Int,
  y: Int,
  state: SquareState,
  fire: FireLabel?,
  last_seen_at: Moment?,
  last_burning_at: Moment?,
  clear_checks: Int,
}

pub SquareView is Json { writes_null = true }

pub fn square(state: State, position: Position, stored: Square) -> SquareView {
  SquareView {
    x: position.x,
    y: position.y,
    state: state.state_of(stored),
    fire: stored.fire.map(id => label(state, id)),
    last_seen_at: stored.evidence.last_seen_at,
    last_burning_at: stored.evidence.last_sign_at,
    clear_checks: stored.evidence.clear_checks,
  }
}

pub data SquarePage { squares: List<SquareView>, next: Text? }
pub SquarePage is Json { writes_null = true }
