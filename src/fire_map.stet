// The changes that can be made to the map. Routes edit its tables only through these.
import json { Json }
import ./draft { Draft }
import ./evidence { Evidence, Finding, Observation }
import ./grid { Coordinate, Position }
import ./state { Policy, Report, ReportKey, Square, State }
import ./tracking

// An observation and its square, as a patrol sends them.
pub data Sighting { x: Coordinate, y: Coordinate, seen_at: Moment, finding: Finding }
pub Sighting is Json

fn Sighting.key(self) -> ReportKey { (Position { x: @x, y: @y }, @seen_at, @finding.name) }

// Whether the stored observations are those that `was` had and those that were sent, and no others.
spec fn has_just_added(state: State, was: State, sightings: [Sighting]) -> Bool {
  every key: ReportKey {
    (state.reports.row(key) is not none)
      == (was.reports.row(key) is not none or any it in sightings {
        key.0.x == it.x and key.0.y == it.y and key.1 == it.seen_at and key.2 == it.finding.name
      })
  }
}

// Merges an upload into the map, and returns how many of its observations were new.
pub fn record(edit state: State, sightings: [Sighting], reporter: Str, now: Moment) -> Int {
  claim state.keeps_reports_of(old state)
  claim has_just_added(state, old state, sightings)
  claim state.policy == (old state).policy
  claim state.keeps_history_of(old state)
  claim state.queues_edits_since(old state)
  claim if (old state).is_valid() { state.is_valid() and state.queues_news_since(old state) }

  (observed, added) = add_reports(edit state, sightings, reporter, now)
  positions = observed.keys()

  // Unlike a policy, an upload saves its summaries before it works out the fires. That puts the
  // squares with just a new summary first in a download, and phones get them in that order. The
  // others are written twice, which is cheap for the 1,000 squares that an upload can observe.
  recount(state, positions).save(edit state)
  save_with_fires(edit state, Draft(), positions, now)
  added
}

// Works out every square again from its observations, whatever an earlier release made of them.
pub fn recount_checks(edit state: State, now: Moment) {
  claim identical(state.reports, (old state).reports)
  claim state.policy == (old state).policy
  claim state.keeps_history_of(old state)
  claim state.queues_edits_since(old state)
  claim if (old state).has_a_square_for_each_report() and (old state).has_right_keys() {
    state.is_valid()
  }

  claim if (old state).is_valid() { state.is_valid() }
  claim state.queues_news_since(old state)

  positions = state.squares.all().keys()
  save_with_fires(edit state, recount(state, positions), positions, now)

  // Ground with no row has no observations, so its empty summary is right. This speeds up the
  // proof.
  prove every position: Position {
    if (old state).has_a_square_for_each_report() and not positions.has(position) {
      state.is_summarized(position)
    }
  } by {
    if (old state).has_a_square_for_each_report() and not positions.has(position) {
      unobserved_is_summarized(state, position)
    }
  }
}

proof fn unobserved_is_summarized(state: State, position: Position) {
  require every it: Observation { not state.has_observation(position, it) }

  claim state.is_summary(position, Evidence {})

  prove every list: List<Observation> {
    if state.lists_observations(position, list) {
      Evidence {}.summarizes(list, state.policy.check_gap_hours)
    }
  } by {
    prove list.is_empty()  // There are no observations to list.
    prove evidence.summarize(list, state.policy.check_gap_hours) == Evidence {}
  }
}

// Saves the observations that are new, and returns their squares and their number.
fn add_reports(
  edit state: State,
  sightings: [Sighting],
  reporter: Str,
  now: Moment,
) -> (Set<Position>, Int) {
  claim state.keeps_reports_of(old state)
  claim has_just_added(state, old state, sightings)
  claim identical(state.squares, (old state).squares)
  claim every key: ReportKey {
    result.0.has(key.0) or identical(state.reports.row(key), (old state).reports.row(key))
  }

  var observed = Set<Position>(), added = 0
  for sighting in sightings {
    key = sighting.key()
    if state.reports.has(key) { continue }
    state.reports.insert(key, Report { finding: sighting.finding, reporter, uploaded_at: now })
    observed.add(key.0)
    added += 1
  }

  (observed, added)
}

// Saves a draft of new summaries, along with what it does to the fires. `changed` has each square
// whose state may have changed.
fn save_with_fires(edit state: State, take draft: Draft, changed: [Position], now: Moment) {
  require draft.fires.is_empty()
  claim state.keeps_records_of(old state)
  claim state.queues_edits_since(old state)
  claim every it: Position {
    state.square(it).evidence
      == ((old draft).summaries.get(it) else (old state).square(it).evidence)
  }

  claim every it: Position {
    if changed.has(it) {
      state.has_fire_if_on_fire(it)
    } else {
      state.is_in_a_fire(it) == (old state).is_in_a_fire(it)
    }
  }

  tracking.update_fires(edit state, edit draft, changed, now)
  draft.save(edit state)
}

// A draft with each square's summary under the current policy.
fn recount(state: State, positions: [Position]) -> Draft {
  claim result.fires.is_empty()
  claim every position: Position { result.summaries.has(position) == positions.has(position) }
  claim if state.has_right_keys() {
    every position, summary in result.summaries { state.is_summary(position, summary) }
  }

  var draft = Draft()
  for position in positions { draft.set_summary(position, summary_of(state, position)) }
  draft
}

// Starting again from all of a square's observations is what makes their order irrelevant.
fn summary_of(state: State, position: Position) -> Evidence {
  claim if state.has_right_keys() { state.is_summary(position, result) }

  observations = state.observations_of(position)
  gap = state.policy.check_gap_hours
  summary = evidence.summarize(observations, gap)
  prove every list: List<Observation> {
    if state.has_right_keys() and state.lists_observations(position, list) {
      summary.summarizes(list, gap)
    }
  } by {
    evidence.summary_is_shared(summary, observations, list, gap)
  }

  summary
}

// Applies a policy to the whole map, as if it had always been in force.
pub fn set_policy(edit state: State, policy: Policy, now: Moment) {
  claim state.policy == policy
  claim state.keeps_history_of(old state)
  claim state.queues_edits_since(old state)
  claim if (old state).is_valid() { state.is_valid() and state.queues_news_since(old state) }

  was = copy state
  state.policy = policy
  if policy.counts_like(was.policy) { return }

  affected = affected_squares(state, was)
  has_new_gap = policy.check_gap_hours != was.policy.check_gap_hours
  draft = if has_new_gap { recount(state, affected) } else { Draft() }
  save_with_fires(edit state, draft, affected, now)
  queue_new_plans(edit state, was, affected)
  prove every position: Position {
    if was.is_valid() { state.is_summarized(position) }
  } by {
    if was.is_valid() and has_new_gap and not affected.has(position) {
      unaffected_stays_summarized(state, was, position)
    }
  }
}

proof fn unaffected_stays_summarized(state: State, was: State, position: Position) {
  spec summary = was.square(position).evidence

  require identical(state.reports, was.reports), was.is_summarized(position)
  require not summary.depends_on_gap()

  claim state.is_summary(position, summary)
}

// What a policy would bring about.
pub data Preview { policy: Policy, squares_reopened: Int, squares_put_out: Int, active_fires: Int }
pub Preview is Json

// Sets the policy on a copy of the map, so that a preview can't disagree with the real change.
pub fn preview(state: State, policy: Policy, now: Moment) -> Preview {
  var after = copy state

  // allow(lost-edit): A preview saves nothing.
  set_policy(edit after, policy, now)

  var squares_reopened = 0, squares_put_out = 0
  for row in after.squares.all_by(it => it.revision).after(state.revision) {
    (was, becomes) = (state.state_of(state.square(row.key())), after.state_of(row.value()))
    if was is :out and becomes.is_on_fire { squares_reopened += 1 }
    if was.is_on_fire and becomes is :out { squares_put_out += 1 }
  }

  active_fires = after.fires.all().values().count(fire => fire.status is :active)
  Preview { policy, squares_reopened, squares_put_out, active_fires }
}

// A cooling square's plan can change though its row doesn't, and phones have to hear of that too.
fn queue_new_plans(edit state: State, was: State, positions: [Position]) {
  claim identical(state.reports, (old state).reports)
  claim state.queues_edits_since(old state)
  claim state.has_extent_of(old state)
  claim every it: Position { state.square(it).evidence == (old state).square(it).evidence }
  claim if (old state).queues_edits_since(was) {
    every it in positions { state.queues_news_of(it, was) }
  }

  for position in positions {
    square = state.square(position)
    if square == was.square(position) and not state.shows_like(was, square) {
      state.queue_square(position, square)
    }
  }
}

// Whether going from the policy of `was` to that of `state` may change a square.
fn is_affected(state: State, was: State, square: Square) -> Bool {
  (state.policy.check_gap_hours != was.policy.check_gap_hours and square.evidence.depends_on_gap())
    or not state.shows_like(was, square)
}

fn affected_squares(state: State, was: State) -> List<Position> {
  claim every position: Position {
    if is_affected(state, was, state.square(position)) { result.has(position) }
  }

  var found = List<Position>()
  for row in state.squares.all() {
    invariant every position: Position {
      if is_affected(state, was, state.square(position)) {
        found.has(position) or _rest.rows_left().has(position)
      }
    }

    if is_affected(state, was, row.value()) { found.push(row.key()) }
  }

  found
}
