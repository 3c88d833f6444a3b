// What can be worked out from the stored data. Nothing here edits it.
part of state

// Returns none for a version that this map never had, such as one that was lost in a restore.
pub fn State.revision_of(self, version: Str) -> Int? {
  if version == @version { @revision } else { @past_versions.get(version) }
}

pub fn State.observations_of(self, position: Position) -> List<Observation> {
  claim if @has_right_keys() { @lists_observations(position, result) }

  rows = @reports.all().under(position).to_list()
  prove every (key, report) in rows {
    key.0 == position and identical(@reports.row(key), some(report))
  }

  prove every key: ReportKey {
    if key.0 == position and @reports.row(key) is not none {
      any row in rows { row.0 == key }
    }
  }

  found = rows.map((((_, seen_at, _), report)) => Observation { seen_at, finding: report.finding })
  prove if @has_right_keys() {
    every it in found { @has_observation(position, it) }
  }

  prove every it: Observation {
    if @has_right_keys() and @has_observation(position, it) { found.has(it) }
  }

  found
}

pub fn State.state_of(self, square: Square) -> SquareState {
  square.evidence.state(@policy.required_checks)
}

pub fn State.plan_of(self, square: Square) -> Plan? {
  square.evidence.plan(@policy.required_checks, @policy.check_gap_hours)
}

// Whether what's worked out from the square's row is the same as under the policy of `was`.
pub fn State.shows_like(self, was: State, square: Square) -> Bool {
  @state_of(square) == was.state_of(square) and @plan_of(square) == was.plan_of(square)
}

pub fn State.has_fire_if_on_fire(self, position: Position) -> Bool {
  square = @square(position)
  (square.fire is not none) == @state_of(square).is_on_fire
}

pub fn State.fire(self, id: FireId) -> Fire { @fires.get(id) else panic("fires are never removed") }

pub fn State.fire_size(self, id: FireId) -> Int { @squares.count_by(it => it.fire, id) }

pub fn State.squares_in(self, id: FireId) -> List<Position> {
  claim every position in result { @square(position).fire == id }

  @squares.all_with_key(it => it.fire, id).keys()
}

// The latest of a fire's squares' earliest times to be out, if they're all cooling. Of those with
// the same number of checks, only the one that was checked last has to be read.
pub fn State.earliest_out_of(self, id: FireId) -> Moment? {
  if @squares.all_by(it => it.progress).under(id).count() < @fire_size(id) { return none }

  var times = List<Moment>(), checks = Int(@policy.required_checks)
  loop {
    fewer = @squares.all_by(it => it.progress).under(id).before((id, checks))
    [square] = fewer.reversed().limit(1).values() else break
    times.push(@plan_of(square)?.earliest_out_at else panic("the index has only cooling squares"))
    checks = square.evidence.clear_checks
  }

  times.max()
}
