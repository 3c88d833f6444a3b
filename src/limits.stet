// The limits on a write, and on a preview of one. README.md gives them too, under "Limits".
import system
import server/http
import server/members
import server/saved_state

pub const max_wait = 1m  // for a turn to write, in writes.stet
pub const max_run = 2m   // by the clock, from when a change gets its turn

// A route that writes needs this `time_limit`, so that only the limits above cut it short. A login
// has to have over two minutes left after waiting in line, for its password and for a change.
const time_limit = 10m

pub const small_write = http.Options { time_limit }
pub const password_write = http.Options { ..members.slow, time_limit }

// For a route that changes the map. One observation can split a huge fire, and one policy can
// reopen a whole season's. Each has to be a single change, or history would record half-way joins
// and splits that never happened.
pub const map_change = http.Options {
  max_body: 1 << 20,

  // This only limits a stretch of work without a pause, and a change pauses often. It's `max_run`
  // that limits the whole change.
  cpu: 60s,
  time_limit,
  memory: 2 << 30,
}

// A preview has as long to run as a change, and no turn to wait for.
pub const preview = http.Options { ..map_change, time_limit: max_run }

// A policy that ends or reopens a fire of 1,000,000 squares writes more than the default 64 MiB.
pub const everyday_store = saved_state.Options { max_change_bytes: 96 << 20 }

// An upgrade has to be one change, and a limit on that would keep a huge map from ever opening.
pub const upgrading_store = saved_state.Options { max_change_bytes: system.no_limit }
