// The routes with which commanders manage patrols. A patrol is an account that has a district.
import error
import json { Json }
import server/http { Created, Reply, Request, Response, Staff }
import server/members
import server/verbs { Verbs }
import ./limits
import ./paging { PageQuery }
import ./state { database, DistrictName, Patrol, State }
import ./writes

pub fn add_routes(edit router: http.Router<Text>) {
  router.read("GET /patrols", list)
  router.with(limits.small_write, group => {
    group.write("PUT /patrols/:id/district", assign)
    group.write("DELETE /patrols/:id", dismiss)
  })

  router.with(limits.password_write, group => {
    group.write("POST /patrols", add)
    group.write("PUT /patrols/:id/password", reset_password)
  })
}

data NewPatrol is Json { name: Text, password: Text, district: DistrictName }
data PatrolView is Json { id: Text, name: Text, district: Text }

fn add(commander: Staff<Text>, request: Request, new: NewPatrol) -> Response {
  hash = members.hash_password(new.password, database)
  writes.change(request, commander, (state, tx) => {
    check_district(state, new.district)
    member = members.add_account(edit tx, new.name, hash, database)
    state.patrols.insert(member.id, Patrol { name: member.name, district: new.district })
    Created(PatrolView { id: member.id, name: member.name, district: new.district }).respond()
  })
}

fn check_district(state: State, name: Str) {
  _ = error.check_field("district", state.districts.get(name), "isn't a district")
}

data PatrolPage { patrols: List<PatrolView>, next: Text? }
PatrolPage is Json { writes_null = true }

fn list(_: Staff<Text>, request: Request, query: PageQuery) -> PatrolPage {
  database.read(request, state => {
    page = state.patrols.all().page(query.from, query.limit, (id, patrol) => {
      PatrolView { id, name: patrol.name, district: patrol.district }
    })

    PatrolPage { patrols: page.items, next: page.next }
  })
}

data Assignment is Json { district: DistrictName }

fn assign(commander: Staff<Text>, request: Request, id: Str, sent: Assignment) -> Response {
  writes.change(request, commander, (state, _) => {
    patrol = error.found(state.patrols.get(id))
    check_district(state, sent.district)
    state.patrols.put(id, Patrol { ..patrol, district: sent.district })
    http.json_of(200, PatrolView { id, name: patrol.name, district: sent.district })
  })
}

data NewPassword is Json { password: Text }

// This ends the patrol's sessions too, as is needed when a phone is lost.
fn reset_password(commander: Staff<Text>, request: Request, id: Str, new: NewPassword) -> Response {
  hash = members.hash_password(new.password, database)
  writes.change(request, commander, (state, tx) => {
    _ = error.found(state.patrols.get(id))
    members.set_password(edit tx, id, hash, members.as_staff(commander), database)
    http.empty(204)
  })
}

// The account is disabled and not removed, so the name on its observations can't pass to another.
fn dismiss(commander: Staff<Text>, request: Request, id: Str) -> Response {
  writes.change(request, commander, (state, tx) => {
    _ = error.found(state.patrols.get(id))
    members.disable(edit tx, id, members.as_staff(commander), database)
    state.patrols.remove(id)
    http.empty(204)
  })
}
