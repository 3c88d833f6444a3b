// The routes for the policy, which applies to the whole map.
import server/http { Request, Response, SignedIn, Staff }
import server/verbs { Verbs }
import ./fire_map { Preview }
import ./limits
import ./state { database, Policy }
import ./writes

pub fn add_routes(edit router: http.Router<Text>) {
  router.read("GET /policy", show)
  router.with(limits.map_change, group => group.write("PATCH /policy", change))
  router.with(limits.preview, group => group.read("POST /policy/preview", preview))
}

fn show(_: SignedIn<Text>, request: Request) -> Policy {
  database.read(request, state => state.policy)
}

fn change(commander: Staff<Text>, request: Request, patch: http.Patch<Policy>) -> Response {
  writes.change(request, commander, (state, tx) => {
    // allow(mass-assignment): A commander may set every part of the policy.
    policy = patch.applied_to(state.policy)
    fire_map.set_policy(edit state, policy, tx.now)
    http.json_of(200, policy)
  })
}

fn preview(_: Staff<Text>, request: Request, patch: http.Patch<Policy>) -> Preview {
  now = Clock.now()
  database.read(request, state => {
    // allow(mass-assignment): This takes whatever a change does.
    fire_map.preview(state, patch.applied_to(state.policy), now)
  })
}
