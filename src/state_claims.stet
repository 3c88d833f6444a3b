// The terms in which claims speak of the stored data. None of this is built into the program.
part of state

// Every report that `was` had is as it was, and any other is under its own finding.
pub spec fn State.keeps_reports_of(self, was: State) -> Bool {
  every key: ReportKey {
    identical(@reports.row(key), was.reports.row(key))
      or (was.reports.row(key) is none and @reports.row(key)?.finding.name == key.2)
  }
}

// Every event that `was` had is as it was.
pub spec fn State.keeps_history_of(self, was: State) -> Bool {
  every number: Int {
    was.events.row(number) is none or identical(@events.row(number), was.events.row(number))
  }
}

// Whether the observations, the policy and the past events are those of `was`.
pub spec fn State.keeps_records_of(self, was: State) -> Bool {
  identical(@reports, was.reports) and @policy == was.policy and @keeps_history_of(was)
}

pub spec fn State.has_right_keys(self) -> Bool {
  every key: ReportKey {
    if @reports.row(key) is some(report) { report.finding.name == key.2 }
  }
}

pub spec fn State.has_a_square_for_each_report(self) -> Bool {
  every key: ReportKey { @reports.row(key) is none or @squares.row(key.0) is not none }
}

pub spec fn State.has_observation(self, position: Position, it: Observation) -> Bool {
  @reports.row((position, it.seen_at, it.finding.name)) is not none
}

// Whether the list has all of a square's stored observations, and no others.
pub spec fn State.lists_observations(self, position: Position, list: [Observation]) -> Bool {
  every it: Observation { list.has(it) == @has_observation(position, it) }
}

// Whether this summarizes the square's stored observations, however they're listed.
pub spec fn State.is_summary(self, position: Position, summary: Evidence) -> Bool {
  every list: List<Observation> {
    if @lists_observations(position, list) { summary.summarizes(list, @policy.check_gap_hours) }
  }
}

pub spec fn State.is_summarized(self, position: Position) -> Bool {
  @is_summary(position, @square(position).evidence)
}

// What's proved of a new server, and kept by every change. Nothing tests this as the server starts.
pub spec fn State.is_valid(self) -> Bool {
  @has_right_keys()
    and (every position: Position { @is_summarized(position) })
    and every position: Position { @has_fire_if_on_fire(position) }
}

pub proof fn new_state_is_valid() {
  claim State {}.is_valid()

  prove every position: Position {
    every list: List<Observation> {
      if State {}.lists_observations(position, list) { list.is_empty() }
    }
  }
}

// Whether each square's row that has been edited is after every cursor that `was` gave out.
pub spec fn State.queues_edits_since(self, was: State) -> Bool {
  was.revision <= @revision and every position: Position {
    identical(@squares.row(position), was.squares.row(position))
      or (@squares.row(position) is some(saved) and was.revision < saved.revision <= @revision)
  }
}

// The harm: a phone goes on showing a square as it was. This is about what's shown, and not about
// rows, since a policy changes states and plans by itself.
pub spec fn State.queues_news_since(self, was: State) -> Bool {
  every position: Position { @queues_news_of(position, was) }
}

pub spec fn State.queues_news_of(self, position: Position, was: State) -> Bool {
  (now, earlier) = (@square(position), was.square(position))
  was.revision < now.revision <= @revision or (now == earlier and @shows_like(was, now))
}

pub spec fn State.is_in_a_fire(self, position: Position) -> Bool {
  @square(position).fire is not none
}

// Whether the same squares are in fires as in `was`, though not always in the same fires.
pub spec fn State.has_extent_of(self, was: State) -> Bool {
  every position: Position { @is_in_a_fire(position) == was.is_in_a_fire(position) }
}
