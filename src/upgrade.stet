// Opens the data, and brings what earlier releases saved up to date.
import system
import server/rules
import server/saved_state
import ./fire_map
import ./state { database, State }

// A policy that ends or reopens a fire of 1,000,000 squares writes more than the default 64 MiB.
const options = saved_state.Options { max_change_bytes: 96 << 20 }

// Earlier releases counted the checks that came within five minutes of a sign of burning. The flag
// spares later starts a pass over the whole map, and keeps those releases from opening the data.
pub fn open_database() -> saved_state.OpenStore<State> {
  var store = database.open(options)
  is_current = with saved_state.Store = edit store { database.state().has_recounted_checks }
  if is_current { return store }
  with saved_state.Store = take store { database.close() }

  // This has to be one change, and the usual limit on those would keep a huge map from ever
  // opening.
  with saved_state.Store =
      database.open(saved_state.Options { max_change_bytes: system.no_limit }) {
    database.change(rules.no_caller(), (state, tx) => {
      fire_map.recount_checks(edit state, tx.now)
      state.has_recounted_checks = true
    })

    database.close()
  }

  database.open(options)
}
