// The stored data, and the rules that every change to it has to pass.
part state_claims, state_queries

import json { Json }
import server/saved_state { Tx }
import server/store
import ./evidence { Evidence, Finding, GapHours, Observation, Plan, RequiredChecks, SquareState }
import ./fire_rules
import ./grid { Area, Position }

// The lowest role that a commander has. A patrol's is 0.
pub const commander_role = 1

// A name is part of a URL, and has only one spelling.
pub type DistrictName = Text
  where 1 <= it.size <= 64 and it.bytes.all(is_name_byte),
    "must be 1 to 64 lower-case letters, digits and hyphens"

fn is_name_byte(byte: u8) -> Bool { byte is 'a'..='z' | '0'..='9' | '-' }

// `edition` is new each time that the district is drawn, and ties a cursor to that area.
pub data District { area: Area, edition: Text }

// Its key is its account's id.
pub data Patrol { name: Text, district: Text }

// An observation is its square, its time and its finding's name, so sending it again adds nothing.
pub type ReportKey = (Position, Moment, Text)

// `reporter` is the name of whoever sent the observation first.
pub data Report { finding: Finding, reporter: Text, uploaded_at: Moment }

// A square that has been visited. Its state isn't stored, so that it can't be out of date.
pub data Square {
  evidence: Evidence = Evidence {},
  fire: FireId? = none,
  former_fire: FireId? = none,  // the fire that it was in when it last went out
  revision: Int = 0,            // the map's revision when this square last changed
  spell: Spell = Spell {},      // Only `queue_square` sets this.
}

// A square's latest spell on fire, in the map's revisions. It tells a light download whether a
// phone may still show the square as on fire. 0 means never, or before there were light downloads.
pub data Spell { earlier_ended: Int = 0, started: Int = 0, ended: Int = 0 }

// Whether the square may have had a spell that had started by revision `last`, and hadn't ended by
// `first`. Of its earlier spells, only the end of the last one is known.
pub fn Square.may_have_burned(self, first: Int, last: Int) -> Bool {
  first < @spell.earlier_ended
    or (@spell.started <= last and (@fire is not none or first < @spell.ended))
}

fn Square.spell_after(self, fire: FireId?, revision: Int) -> Spell {
  match (@fire, fire) {
    (none, some(_)) => Spell { earlier_ended: @spell.ended, started: revision }
    (some(_), none) => Spell { ..@spell, ended: revision }
    else => @spell
  }
}

// When a square's wait for another look began, and the square.
pub type DueKey = (Moment, Position)

// Cooling squares may wait longer than the others that are on fire, so they have their own index.
pub data SquareIndexes {
  revision: store.Index<Int>,
  fire: store.Index<FireId>,
  last_seen_unchecked: store.Index<DueKey>,
  last_check_cooling: store.Index<DueKey>,
  // a square's fire, its checks and the last of those
  progress: store.Index<(FireId, Int, Moment)>,
}

pub SquareIndexes is store.Indexes<Position, Square> {
  fn add_keys(edit self, position: Position, square: Square) {
    @revision.add_unique(square.revision)
    id = square.fire else return
    @fire.add(id)
    if square.evidence.last_check_at() is some(time) {
      @progress.add((id, square.evidence.clear_checks, time))
      @last_check_cooling.add((time, position))
    } else if square.evidence.last_seen_at is some(time) {
      @last_seen_unchecked.add((time, position))
    }
  }
}

// Fires are numbered from 1, in the order that they reached the map.
pub type FireId = Int

// Only an active fire has squares. One that has joined another is never active again.
pub type FireStatus = active | out | joined(into: FireId)

pub data Fire { name: Text, status: FireStatus }

pub type FireChange = started | joined(into: FireId) | split(from: FireId) | went_out | rekindled

// `recorded_at` is when the map changed, which may be days after the ground did.
pub data FireEvent { fire: FireId, change: FireChange, recorded_at: Moment }

pub fn FireEvent.other_fire(self) -> FireId? {
  match @change {
    :joined(other) | :split(other) => other
    :started | :went_out | :rekindled => none
  }
}

pub data EventIndexes { fire: store.Index<FireId> }

pub EventIndexes is store.Indexes<Int, FireEvent> {
  fn add_keys(edit self, _number: Int, event: FireEvent) {
    @fire.add(event.fire)
    if event.other_fire() is some(other) { @fire.add(other) }
  }
}

pub type RevisitHours = Int where 1 <= it <= 365 * 24

// A square that's on fire is due for another look `revisit_hours` after the last one. A cooling one
// goes by its last counted check, and waits for the gap if that's longer.
pub data Policy {
  required_checks: RequiredChecks = 3,
  revisit_hours: RevisitHours = 24,
  check_gap_hours: GapHours = 0,
}

pub Policy is Json

// Whether every square is shown the same under both.
pub fn Policy.counts_like(self, other: Policy) -> Bool {
  @required_checks == other.required_checks and @check_gap_hours == other.check_gap_hours
}

pub type State {
  pub policy: Policy = Policy {},
  pub has_recounted_checks: Bool = false,  // See upgrade.stet.
  pub readonly revision: Int = 0,  // how many times any square has changed
  pub readonly version: Text = "",  // Unlike a revision, this isn't used again after a restore.
  pub readonly past_versions: store.Table<Text, Int> = store.Table(),  // each with its revision
  pub districts: store.Table<Text, District> = store.Table(),
  pub patrols: store.Table<Text, Patrol> = store.Table(),
  pub reports: store.Table<ReportKey, Report> = store.Table(),
  pub squares: store.Table<Position, Square, store.InMemory, SquareIndexes> = store.Table(),
  pub fires: store.Table<FireId, Fire> = store.Table(),
  pub events: store.Table<Int, FireEvent, store.InMemory, EventIndexes> = store.Table(),
}

pub State is store.Tables

pub fn State.new() -> State { State {} }

// Ground with no row is unvisited.
pub fn State.square(self, position: Position) -> Square { @squares.get(position) else Square {} }

// Saves a square, and if it has changed, puts it in line for every patrol's next download.
pub fn State.put_square(edit self, position: Position, square: Square) {
  claim @queues_edits_since(old self)

  if square != @square(position) { @queue_square(position, square) }
}

// The same even if its row hasn't changed, for a square that a new policy shows differently.
pub fn State.queue_square(edit self, position: Position, square: Square) {
  claim @queues_edits_since(old self)

  @revision += 1
  spell = @square(position).spell_after(square.fire, @revision)
  @squares.put(position, Square { ..square, revision: @revision, spell })
}

// ## Rules for every change

pub const database = saved_state.Database<State>.new()

pub State is saved_state.Stored {
  keeps_members = true

  fn add_to_change(before: State, edit after: State, edit tx: Tx) {
    if after.revision == before.revision { return }
    after.past_versions.insert(before.version, before.revision)
    after.version = tx.new_id()
  }

  fn rules(before: State, after: State, edit tx: Tx) {
    // A new table won't compile until it's listed here.
    State {
      policy,
      has_recounted_checks: _,
      revision,
      version: _,
      past_versions: _,
      districts,
      patrols,
      reports,
      squares,
      fires,
      events,
    } = after

    is_commander = tx.role >= commander_role
    kept_policy =
      tx.keeps_rule("only a commander sets the policy", is_commander or policy == before.policy)
    proved require kept_policy

    kept_districts = tx.keeps_rule(
      "only a commander draws a district",
      districts.all_changes(before.districts, (_, _, _) => is_commander),
    )
    proved require kept_districts

    kept_patrols = tx.keeps_rule(
      "only a commander assigns a patrol",
      patrols.all_changes(before.patrols, (_, _, _) => is_commander),
    )
    proved require kept_patrols

    kept_reports = tx.keeps_rule(
      "an observation is never altered or removed",
      reports.all_old_rows(before.reports, _ => false),
    )
    proved require kept_reports

    kept_keys = tx.keeps_rule(
      "an observation is kept under its own finding",
      reports.all_changes(before.reports, ((_, _, name), _, report) => {
        report is some(saved) and saved.finding.name == name
      }),
    )
    proved require kept_keys

    tx.guard_rule(
      "a square is on the map once it has been observed, and not before",
      squares.all_changes(before.squares, (position, _, _) => {
        squares.has(position) and reports.count_under(position) > 0
      }) and reports.all_changes(before.reports, ((position, _, _), _, _) => squares.has(position)),
    )

    kept_cursors = tx.keeps_rule(
      "a changed square is after every cursor that was given out",
      before.revision <= revision and squares.all_changes(before.squares, (_, _, square) => {
        square is some(saved) and before.revision < saved.revision <= revision
      }),
    )
    proved require kept_cursors

    tx.guard_rule(
      "a square is in a fire exactly while it's on fire",
      squares.all_changes(before.squares, (position, _, _) => after.has_fire_if_on_fire(position))
        and (policy.counts_like(before.policy)
          or squares.all().all(row => after.has_fire_if_on_fire(row.key()))),
    )

    // A square's state and plan aren't stored, so a policy can change them without touching its
    // row.
    tx.guard_rule(
      "a square that a policy changes is after every cursor too",
      policy.counts_like(before.policy) or squares.all().all(row => {
        square = row.value()
        square.revision > before.revision or after.shows_like(before, square)
      }),
    )

    tx.guard_rule(
      "a square's evidence is the summary of all its observations",
      squares_with_new_evidence(before, after).all(position => {
        after.square(position).evidence
          == evidence.summarize(after.observations_of(position), policy.check_gap_hours)
      }),
    )

    tx.guard_rule(
      "touching squares are in the same fire",
      squares.all_changes(before.squares, (position, _, _) => after.shares_its_fire(position)),
    )

    tx.guard_rule("a fire is in one piece", fire_rules.are_in_one_piece(before, after))

    tx.guard_rule(
      "a fire is active exactly while it has squares",
      affected_fires(before, after).all(id => after.is_active_if_it_has_squares(id)),
    )

    tx.guard_rule(
      "a fire keeps its name, and has an event for each change",
      fires.all_changes(before.fires, (id, old_fire, new_fire) => {
        (old_fire is none or old_fire?.name == new_fire?.name)
          and events.count_by(it => it.fire, id) > before.events.count_by(it => it.fire, id)
      }),
    )

    tx.guard_rule(
      "a square only changes fires by a join or a split that's on record",
      fire_rules.are_moves_recorded(before, after),
    )

    tx.guard_rule("fires that join end up as one", fire_rules.are_joins_real(before, after))
    tx.guard_rule("a name stays on its own ground", fire_rules.do_names_stay(before, after))

    tx.guard_rule(
      "a fire doesn't go out as another splits from it",
      fire_rules.do_split_fires_go_on(before, after),
    )

    tx.guard_rule(
      "a fire isn't left out when its old ground burns again",
      fire_rules.are_old_fires_reopened(before, after),
    )

    tx.guard_rule(
      "a fire that has joined another stays joined",
      fires.all_old_rows(before.fires, fire => fire.status is not :joined(_)),
    )

    kept_history =
      tx.keeps_rule("history is never rewritten", events.all_old_rows(before.events, _ => false))
    proved require kept_history

    // Only a test that breaks a rule on purpose skips this.
    if not tx.skips_proof {
      proved require if before.is_valid() { after.is_valid() }
      proved require if before.is_valid() { after.queues_news_since(before) }
    }
  }
}

// The squares that gained an observation, or whose summary was edited or depends on a new gap.
fn squares_with_new_evidence(before: State, after: State) -> Set<Position> {
  var positions = Set<Position>()
  _ = after.reports.all_changes(before.reports, ((position, _, _), _, _) => {
    positions.add(position)
    true
  })

  _ = after.squares.all_changes(before.squares, (position, old_square, new_square) => {
    if old_square?.evidence != new_square?.evidence { positions.add(position) }
    true
  })

  if after.policy.check_gap_hours != before.policy.check_gap_hours {
    for row in after.squares.all() {
      if row.value().evidence.depends_on_gap() { positions.add(row.key()) }
    }
  }

  positions
}

fn State.shares_its_fire(self, position: Position) -> Bool {
  id = @square(position).fire else return true
  position.neighbors().all(neighbor => (@square(neighbor).fire else id) == id)
}

// The fires that were edited, or gained or lost a square. Counting a large fire's squares is too
// slow to repeat for each square.
fn affected_fires(before: State, after: State) -> Set<FireId> {
  var ids = Set<FireId>()
  _ = after.fires.all_changes(before.fires, (id, _, _) => {
    ids.add(id)
    true
  })

  _ = after.squares.all_changes(before.squares, (_, old_square, new_square) => {
    if old_square?.fire is some(id) { ids.add(id) }
    if new_square?.fire is some(id) { ids.add(id) }
    true
  })

  ids
}

fn State.is_active_if_it_has_squares(self, id: FireId) -> Bool {
  @fires.get(id) is some(found) and (found.status is :active) == (@fire_size(id) > 0)
}
