// Opens the data, and brings what earlier releases saved up to date.
import server/rules
import server/saved_state
import ./fire_map
import ./limits
import ./state { database, State }

// Earlier releases counted the checks that came within five minutes of a sign of burning. The flag
// spares later starts a pass over the whole map, and keeps those releases from opening the data.
pub fn open_database() -> saved_state.OpenStore<State> {
  var store = database.open(limits.everyday_store)
  is_current = with saved_state.Store = edit store { database.state().has_recounted_checks }
  if is_current { return store }
  with saved_state.Store = take store { database.close() }

  with saved_state.Store = database.open(limits.upgrading_store) {
    database.change(rules.no_caller(), (state, tx) => {
      fire_map.recount_checks(edit state, tx.now)
      state.has_recounted_checks = true
    })

    database.close()
  }

  database.open(limits.everyday_store)
}
