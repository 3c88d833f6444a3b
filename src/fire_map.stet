// The changes that can be made to the map. Routes edit its tables only through these.
import json { Json }
import server/http
import ./evidence { Finding }
import ./grid { Coordinate, Position }
import ./state { Policy, Report, ReportKey, State }
import ./tracking

// The limits for a route that changes the map. One observation can split a huge fire, and one
// policy can reopen a whole season's. Each has to be a single change, or history would record
// half-way joins and splits that never happened.
pub const route_options = http.Options {
  max_body: 1 << 20,
  cpu: 60s,
  time_limit: 2m,
  memory: 1 << 30,
}

// An observation and its square, as a patrol sends them.
pub data Sighting { x: Coordinate, y: Coordinate, seen_at: Moment, finding: Finding }
pub Sighting is Json

fn Sighting.key(self) -> ReportKey { (Position { x: @x, y: @y }, @seen_at, @finding.name) }

// Merges an upload into the map, and returns how many of its observations were new.
pub fn record(edit state: State, sightings: [Sighting], reporter: Str, now: Moment) -> Int {
  claim state.keeps_reports_of(old state)
  claim every sighting in sightings { state.reports.row(sighting.key()) is not none }

  (observed, added) = add_reports(edit state, sightings, reporter, now)

  // Starting again from all of a square's observations is what makes their order irrelevant.
  for position in observed {
    var square = state.square(position)
    square.evidence = evidence.summarize(state.observations_of(position))
    state.put_square(position, square)
  }

  tracking.update_fires(edit state, observed.keys(), now)
  added
}

// Saves the observations that are new, and returns their squares and their number.
fn add_reports(
  edit state: State,
  sightings: [Sighting],
  reporter: Str,
  now: Moment,
) -> (Set<Position>, Int) {
  claim state.keeps_reports_of(old state)
  claim every sighting in sightings { state.reports.row(sighting.key()) is not none }

  var observed = Set<Position>(), added = 0
  for at, sighting in sightings {
    invariant state.keeps_reports_of(old state)
    invariant every i in 0..at { state.reports.row(sightings[i].key()) is not none }

    key = sighting.key()
    if state.reports.has(key) { continue }
    state.reports.insert(key, Report { finding: sighting.finding, reporter, uploaded_at: now })
    observed.add(key.0)
    added += 1
  }

  (observed, added)
}

// Applies a policy to the whole map, as if it had always been in force.
pub fn set_policy(edit state: State, policy: Policy, now: Moment) {
  (was_required, required) = (state.policy.required_checks, policy.required_checks)
  state.policy = policy
  if required == was_required { return }

  changed = state.squares.all().filter_map(row => {
    seen = row.value().evidence
    if seen.state(required) != seen.state(was_required) { some(row.key()) } else { none }
  })

  tracking.update_fires(edit state, changed, now)
}
