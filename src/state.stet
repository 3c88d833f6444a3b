// The stored data, and the rules that every change to it has to pass.
import server/saved_state { Tx }
import server/store
import ./grid { Area }

pub const commander_role = 1

// A name is part of a URL, and has only one spelling.
pub type DistrictName = Text
  where 1 <= it.size <= 64 and it.bytes.all(is_name_byte),
    "must be 1 to 64 lower-case letters, digits and hyphens"

fn is_name_byte(byte: u8) -> Bool { byte is 'a'..='z' | '0'..='9' | '-' }

pub data District { area: Area }

pub type State { pub districts: store.Table<Text, District> = store.Table() }
pub State is store.Tables

pub const database = saved_state.Database<State>.new()

pub State is saved_state.Stored {
  keeps_members = true

  fn rules(before: State, after: State, edit tx: Tx) {
    // A new table won't compile until it's listed here.
    State { districts } = after

    is_commander = tx.role >= commander_role
    tx.guard_rule(
      "only a commander draws a district",
      districts.all_changes(before.districts, (_, _, _) => is_commander),
    )
  }
}
