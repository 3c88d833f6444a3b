// The rules on observations and squares, which every change has to pass.
import server/saved_state { Tx }
import ./changed_rows { each_change }
import ./evidence
import ./grid { Position }
import ./state { State }

pub fn check_reports(before: State, after: State, edit tx: Tx) {
  kept_reports = tx.keeps_rule(
    "an observation is never altered or removed",
    after.reports.all_old_rows(before.reports, _ => false),
  )
  proved require kept_reports

  kept_keys = tx.keeps_rule(
    "an observation is kept under its own finding",
    after.reports.all_changes(before.reports, ((_, _, name), _, report) => {
      report is some(saved) and saved.finding.name == name
    }),
  )
  proved require kept_keys
}

pub fn check_squares(before: State, after: State, edit tx: Tx) {
  State { policy, revision, reports, squares, .. } = after
  tx.guard_rule(
    "a square is on the map once it has been observed, and not before",
    squares.all_changes(before.squares, (position, _, _) => {
      squares.has(position) and reports.count_under(position) > 0
    }) and reports.all_changes(before.reports, ((position, _, _), _, _) => squares.has(position)),
  )

  kept_cursors = tx.keeps_rule(
    "a changed square is after every cursor that was given out",
    before.revision <= revision and squares.all_changes(before.squares, (_, _, square) => {
      square is some(saved) and before.revision < saved.revision <= revision
    }),
  )
  proved require kept_cursors

  tx.guard_rule(
    "a square is in a fire exactly while it's on fire",
    squares.all_changes(before.squares, (position, _, _) => after.has_fire_if_on_fire(position))
      and (policy.counts_like(before.policy)
        or squares.all().all(row => after.has_fire_if_on_fire(row.key()))),
  )

  // A square's state and plan aren't stored, so a policy can change them without touching its row.
  tx.guard_rule(
    "a square that a policy changes is after every cursor too",
    policy.counts_like(before.policy) or squares.all().all(row => {
      square = row.value()
      square.revision > before.revision or after.shows_like(before, square)
    }),
  )

  tx.guard_rule(
    "a square's evidence is the summary of all its observations",
    squares_with_new_evidence(before, after).all(position => {
      after.square(position).evidence
        == evidence.summarize(after.observations_of(position), policy.check_gap_hours)
    }),
  )
}

// The squares that gained an observation, or whose summary was edited or depends on a new gap.
fn squares_with_new_evidence(before: State, after: State) -> Set<Position> {
  var positions = Set<Position>()
  each_change(before.reports, after.reports, ((position, _, _), _, _) => {
    positions.add(position)
  })

  each_change(before.squares, after.squares, (position, old_square, new_square) => {
    if old_square?.evidence != new_square?.evidence { positions.add(position) }
  })

  if after.policy.check_gap_hours != before.policy.check_gap_hours {
    for row in after.squares.all() {
      if row.value().evidence.depends_on_gap() { positions.add(row.key()) }
    }
  }

  positions
}
