// The stored data, and how a square is saved. `State.rules` names the modules whose rules every
// change has to pass.
part state_claims, state_queries

import json { Json }
import server/saved_state { Tx }
import server/store
import ./access_rules
import ./evidence { Evidence, Finding, GapHours, Observation, Plan, RequiredChecks, SquareState }
import ./fire_rules
import ./grid { Area, Position }
import ./square_rules

// The lowest role that a commander has. A patrol's is 0.
pub const commander_role = 1

// A name is part of a URL, and has only one spelling.
pub type DistrictName = Text
  where 1 <= it.size <= 64 and it.bytes.all(is_name_byte),
    "must be 1 to 64 lower-case letters, digits and hyphens"

fn is_name_byte(byte: u8) -> Bool { byte is 'a'..='z' | '0'..='9' | '-' }

// `edition` is new each time that the district is drawn, and ties a cursor to that area.
pub data District { area: Area, edition: Text }

// Its key is its account's id.
pub data Patrol { name: Text, district: Text }

// An observation is its square, its time and its finding's name, so sending it again adds nothing.
pub type ReportKey = (Position, Moment, Text)

// `reporter` is the name of whoever sent the observation first.
pub data Report { finding: Finding, reporter: Text, uploaded_at: Moment }

// A square that has been visited. Its state isn't stored, so that it can't be out of date.
pub data Square {
  evidence: Evidence = Evidence {},
  fire: FireId? = none,
  former_fire: FireId? = none,  // the fire that it was in when it last went out
  revision: Int = 0,            // the map's revision when this square last changed
  spell: Spell = Spell {},      // Only `queue_square` sets this.
}

// A square's latest spell on fire, in the map's revisions. It tells a light download whether a
// phone may still show the square as on fire. 0 means never, or before there were light downloads.
pub data Spell { earlier_ended: Int = 0, started: Int = 0, ended: Int = 0 }

// Whether the square may have had a spell that had started by revision `last`, and hadn't ended by
// `first`. Of its earlier spells, only the end of the last one is known.
pub fn Square.may_have_burned(self, first: Int, last: Int) -> Bool {
  first < @spell.earlier_ended
    or (@spell.started <= last and (@fire is not none or first < @spell.ended))
}

fn Square.spell_after(self, fire: FireId?, revision: Int) -> Spell {
  match (@fire, fire) {
    (none, some(_)) => Spell { earlier_ended: @spell.ended, started: revision }
    (some(_), none) => Spell { ..@spell, ended: revision }
    else => @spell
  }
}

// When a square's wait for another look began, and the square.
pub type DueKey = (Moment, Position)

// Cooling squares may wait longer than the others that are on fire, so they have their own index.
pub data SquareIndexes {
  revision: store.Index<Int>,
  fire: store.Index<FireId>,
  last_seen_unchecked: store.Index<DueKey>,
  last_check_cooling: store.Index<DueKey>,
  // a square's fire, its checks and the last of those
  progress: store.Index<(FireId, Int, Moment)>,
}

pub SquareIndexes is store.Indexes<Position, Square> {
  fn add_keys(edit self, position: Position, square: Square) {
    @revision.add_unique(square.revision)
    id = square.fire else return
    @fire.add(id)
    if square.evidence.last_check_at() is some(time) {
      @progress.add((id, square.evidence.clear_checks, time))
      @last_check_cooling.add((time, position))
    } else if square.evidence.last_seen_at is some(time) {
      @last_seen_unchecked.add((time, position))
    }
  }
}

// Fires are numbered from 1, in the order that they reached the map.
pub type FireId = Int

// Only an active fire has squares. One that has joined another is never active again.
pub type FireStatus = active | out | joined(into: FireId)

pub data Fire { name: Text, status: FireStatus }

pub type FireChange = started | joined(into: FireId) | split(from: FireId) | went_out | rekindled

// `recorded_at` is when the map changed, which may be days after the ground did.
pub data FireEvent { fire: FireId, change: FireChange, recorded_at: Moment }

pub fn FireEvent.other_fire(self) -> FireId? {
  match @change {
    :joined(other) | :split(other) => other
    :started | :went_out | :rekindled => none
  }
}

pub data EventIndexes { fire: store.Index<FireId> }

pub EventIndexes is store.Indexes<Int, FireEvent> {
  fn add_keys(edit self, _number: Int, event: FireEvent) {
    @fire.add(event.fire)
    if event.other_fire() is some(other) { @fire.add(other) }
  }
}

pub type RevisitHours = Int where 1 <= it <= 365 * 24

// A square that's on fire is due for another look `revisit_hours` after the last one. A cooling one
// goes by its last counted check, and waits for the gap if that's longer.
pub data Policy {
  required_checks: RequiredChecks = 3,
  revisit_hours: RevisitHours = 24,
  check_gap_hours: GapHours = 0,
}

pub Policy is Json

// Whether every square is shown the same under both.
pub fn Policy.counts_like(self, other: Policy) -> Bool {
  @required_checks == other.required_checks and @check_gap_hours == other.check_gap_hours
}

pub type State {
  pub policy: Policy = Policy {},
  pub has_recounted_checks: Bool = false,  // See upgrade.stet.
  pub readonly revision: Int = 0,  // how many times any square has changed
  pub readonly version: Text = "",  // Unlike a revision, this isn't used again after a restore.
  pub readonly past_versions: store.Table<Text, Int> = store.Table(),  // each with its revision
  pub districts: store.Table<Text, District> = store.Table(),
  pub patrols: store.Table<Text, Patrol> = store.Table(),
  pub reports: store.Table<ReportKey, Report> = store.Table(),
  pub squares: store.Table<Position, Square, store.InMemory, SquareIndexes> = store.Table(),
  pub fires: store.Table<FireId, Fire> = store.Table(),
  pub events: store.Table<Int, FireEvent, store.InMemory, EventIndexes> = store.Table(),
}

pub State is store.Tables

pub fn State.new() -> State { State {} }

// Ground with no row is unvisited.
pub fn State.square(self, position: Position) -> Square { @squares.get(position) else Square {} }

// Saves a square, and if it has changed, puts it in line for every patrol's next download.
pub fn State.put_square(edit self, position: Position, square: Square) {
  claim @queues_edits_since(old self)

  if square != @square(position) { @queue_square(position, square) }
}

// The same even if its row hasn't changed, for a square that a new policy shows differently.
pub fn State.queue_square(edit self, position: Position, square: Square) {
  claim @queues_edits_since(old self)

  @revision += 1
  spell = @square(position).spell_after(square.fire, @revision)
  @squares.put(position, Square { ..square, revision: @revision, spell })
}

pub const database = saved_state.Database<State>.new()

pub State is saved_state.Stored {
  keeps_members = true

  fn add_to_change(before: State, edit after: State, edit tx: Tx) {
    if after.revision == before.revision { return }
    after.past_versions.insert(before.version, before.revision)
    after.version = tx.new_id()
  }

  fn rules(before: State, after: State, edit tx: Tx) {
    // A new table won't compile until it's listed here, so that its rules aren't forgotten.
    State {
      policy: _,
      has_recounted_checks: _,
      revision: _,
      version: _,
      past_versions: _,
      districts: _,
      patrols: _,
      reports: _,
      squares: _,
      fires: _,
      events: _,
    } = after

    access_rules.check_caller(before, after, edit tx)
    square_rules.check_reports(before, after, edit tx)
    square_rules.check_squares(before, after, edit tx)
    fire_rules.check_fires(before, after, edit tx)
    fire_rules.check_events(before, after, edit tx)

    // Only a test that breaks a rule on purpose skips this.
    if not tx.skips_proof {
      proved require if before.is_valid() { after.is_valid() }
      proved require if before.is_valid() { after.queues_news_since(before) }
    }
  }
}
