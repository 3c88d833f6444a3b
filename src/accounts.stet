// Logging in and out, and changing one's password. Nobody signs up by themselves.
import json { Json }
import server/account { Password }
import server/http { Anyone, NoLimit, Request, Response, SignedIn }
import server/verbs { Verbs }
import ./limits
import ./writes

pub fn add_routes(edit router: http.Router<Text>) {
  router.with(limits.small_write, group => group.write("POST /logout", log_out))
  router.with(limits.password_write, group => {
    group.write("POST /login", log_in)
    group.write("PUT /password", change_password)
  })
}

// server/members limits the rate of this itself.
fn log_in(_: Anyone<NoLimit>, request: Request) -> Response { writes.log_in(request) }

fn log_out(caller: SignedIn<Text>, request: Request) -> Response { writes.log_out(request, caller) }

data PasswordChange is Json { old_password: Password, password: Password }

fn change_password(caller: SignedIn<Text>, request: Request, sent: PasswordChange) -> Response {
  writes.change_password(request, caller, sent.old_password, sent.password)
}
