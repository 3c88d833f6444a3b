// Every request that writes goes through here, and waits its turn. They can't all wait in the
// store. Once a change has run for ten seconds, that throws it away for any writer with under two
// minutes left until its deadline, and after two minutes for any writer at all. The store's own
// upkeep takes no turn here, and is of the patient kind. Those times were measured, and
// test/long_change.stet relies on them.
import error
import tasks
import server/account { Password }
import server/http { Request, Response, SignedIn }
import server/members
import server/saved_state
import server/slots
import ./limits { max_run, max_wait }
import ./state { database, State }

pub inline fn change(
  request: Request,
  caller: any saved_state.Author,
  edits: saved_state.Edit<State, Response>,
) -> Response {
  in_turn(() => database.write(request, caller, edits))
}

pub fn log_out(request: Request, caller: SignedIn<Text>) -> Response {
  in_turn(() => members.log_out(request, caller, database))
}

pub fn log_in(request: Request) -> Response {
  wait_in_line()
  members.log_in_by_name(request, database)
}

// This ends the caller's sessions, and the library adds a new token to the reply.
pub fn change_password(
  request: Request,
  caller: SignedIn<Text>,
  old_password: Password,
  password: Password,
) -> Response {
  wait_in_line()
  members.new_password(request, caller, old_password, password, database, (_, member) => {
    http.json_of(200, member)
  })
}

inline fn in_turn(write: fn() -> Response fails error.Error) -> Response {
  slots.run_when_free("writes", () => 1, max_wait, () => tasks.limit_waits(max_run, write))
    else fail busy()
}

// For a write that checks a password first. The library makes a guesser wait for each try, so with
// the turn in hand, a stranger could stop everyone's uploads. So this gives its turn straight back,
// and may meet the next change in the store. There its route's `time_limit`, in limits.stet, keeps
// it from going first.
fn wait_in_line() {
  _ = slots.run_when_free("writes", () => 1, max_wait, () => true) else fail busy()
}

fn busy() -> error.Error { error.unavailable("other changes kept it waiting too long") }
