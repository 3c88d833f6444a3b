// How squares and fires' names appear in replies.
import json { Json }
import ./evidence { Observation, SquareState }
import ./grid { Position }
import ./state { FireId, Square, State }

pub data FireLabel { id: FireId, name: Text }

pub fn label(state: State, id: FireId) -> FireLabel { FireLabel { id, name: state.fire(id).name } }

pub data SquareView {
  x: Int,
  y: Int,
  state: SquareState,
  fire: FireLabel?,
  last_seen_at: Moment?,
  last_burning_at: Moment?,
  clear_checks: Int,
  next_check_at: Moment?,
  earliest_out_at: Moment?,
}

pub SquareView is Json { writes_null = true }

pub fn square(state: State, position: Position, stored: Square) -> SquareView {
  plan = state.plan_of(stored)
  SquareView {
    x: position.x,
    y: position.y,
    state: state.state_of(stored),
    fire: stored.fire.map(id => label(state, id)),
    last_seen_at: stored.evidence.last_seen_at,
    last_burning_at: stored.evidence.last_sign_at,
    clear_checks: stored.evidence.clear_checks,
    next_check_at: plan?.next_check_at,
    earliest_out_at: plan?.earliest_out_at,
  }
}

// This carries what evidence.stet proves of a list over to what the server shows. `State.rules`
// proves that every change leaves the state valid.
pub proof fn shows_all_stored_observations(
  state: State,
  position: Position,
  stored: List<Observation>,
) {
  require state.is_valid(), state.lists_observations(position, stored)

  spec summary = evidence.summarize(stored, state.policy.check_gap_hours)
  spec plan = summary.plan(state.policy.required_checks, state.policy.check_gap_hours)
  claim state.square(position).evidence == summary
  claim if square(state, position, state.square(position)) returns shown {
    shown.state == summary.state(state.policy.required_checks)
      and shown.last_seen_at == summary.last_seen_at
      and shown.last_burning_at == summary.last_sign_at
      and shown.clear_checks == summary.clear_checks
      and shown.next_check_at == plan?.next_check_at
      and shown.earliest_out_at == plan?.earliest_out_at
  }

  evidence.summary_is_unique(state.square(position).evidence, stored, state.policy.check_gap_hours)
}

pub data SquarePage { squares: List<SquareView>, next: Text? }
pub SquarePage is Json { writes_null = true }
