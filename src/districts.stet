// The routes for districts, which are the parts of the map that patrols download.
import json { Json }
import server/http { Request, Response, SignedIn, Staff }
import server/verbs { Verbs }
import ./grid { Area }
import ./limits
import ./paging { PageQuery }
import ./state { database, District, DistrictName }
import ./writes

pub fn add_routes(edit router: http.Router<Text>) {
  router.read("GET /districts", list)
  router.with(limits.small_write, group => group.write("PUT /districts/:name*", draw))
}

pub data DistrictView { name: Text, area: Area }
pub DistrictView is Json

// A path that doesn't fit its parameter's type would get 404. So this reads the name as a body's
// field would be read, which gives 400 with the type's own message.
fn check_name(name: Str) -> DistrictName {
  json.decode<DistrictName>(json.quote(name)) catch e {
    fail json.Error { ..e, path: "name", from_request: true }
  }
}

fn draw(commander: Staff<Text>, request: Request, name: http.WithSlashes, area: Area) -> Response {
  chosen = check_name(name.text)
  writes.change(request, commander, (state, tx) => {
    state.districts.put(chosen, District { area, edition: tx.new_id() })
    http.json_of(200, DistrictView { name: chosen, area })
  })
}

data DistrictPage { districts: List<DistrictView>, next: Text? }
DistrictPage is Json { writes_null = true }

fn list(_: SignedIn<Text>, request: Request, query: PageQuery) -> DistrictPage {
  database.read(request, state => {
    page = state.districts.all().page(query.from, query.limit, (name, district) => {
      DistrictView { name, area: district.area }
    })

    DistrictPage { districts: page.items, next: page.next }
  })
}
