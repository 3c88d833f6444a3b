// The stored data, and the rules that every change to it has to pass.
import server/saved_state { Tx }
import server/store
import ./evidence { Evidence, Finding, Observation, RequiredChecks, SquareState }
import ./grid { Area, Position }

pub const commander_role = 1

// A name is part of a URL, and has only one spelling.
pub type DistrictName = Text
  where 1 <= it.size <= 64 and it.bytes.all(is_name_byte),
    "must be 1 to 64 lower-case letters, digits and hyphens"

fn is_name_byte(byte: u8) -> Bool { byte is 'a'..='z' | '0'..='9' | '-' }

pub data District { area: Area }

// An observation is its square, its time and its finding's name, so sending it again adds nothing.
pub type ReportKey = (Position, Moment, Text)

// `reporter` is the name of whoever sent the observation first.
pub data Report { finding: Finding, reporter: Text, uploaded_at: Moment }

// A square that has been visited. Its state isn't stored, so that it can't be out of date.
pub data Square { evidence: Evidence = Evidence {} }

pub data Policy { required_checks: RequiredChecks = 3 }

pub type State {
  pub policy: Policy = Policy {},
  pub districts: store.Table<Text, District> = store.Table(),
  pub reports: store.Table<ReportKey, Report> = store.Table(),
  pub squares: store.Table<Position, Square> = store.Table(),
}

pub State is store.Tables

// Ground with no row is unvisited.
pub fn State.square(self, position: Position) -> Square { @squares.get(position) else Square {} }

pub fn State.state_of(self, square: Square) -> SquareState {
  square.evidence.state(@policy.required_checks)
}

pub const database = saved_state.Database<State>.new()

pub State is saved_state.Stored {
  keeps_members = true

  fn rules(before: State, after: State, edit tx: Tx) {
    // A new table won't compile until it's listed here.
    State { policy: _, districts, reports, squares } = after

    is_commander = tx.role >= commander_role
    tx.guard_rule(
      "only a commander draws a district",
      districts.all_changes(before.districts, (_, _, _) => is_commander),
    )

    tx.guard_rule(
      "an observation is never altered or removed",
      reports.all_old_rows(before.reports, _ => false),
    )

    tx.guard_rule(
      "a square is on the map once it has been observed, and not before",
      squares.all_changes(before.squares, (position, _, _) => {
        squares.has(position) and reports.count_under(position) > 0
      }) and reports.all_changes(before.reports, ((position, _, _), _, _) => squares.has(position)),
    )
  }
}
