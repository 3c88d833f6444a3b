// The routes with which a patrol keeps up with its district.
import error
import json { Json }
import server/http { Request, SignedIn }
import server/verbs { Verbs }
import ./districts { DistrictView }
import ./paging { PageSize, default_page_size }
import ./state { database, District, State }
import ./sync
import ./views { SquareView }

pub fn add_routes(edit router: http.Router<Text>) { router.read("GET /updates", download) }

// Returns the district that was asked for, or else the caller's own.
fn choose_district(state: State, caller: SignedIn<Text>, asked_for: Text?) -> (Text, District) {
  own = state.patrols.get(caller.id)?.district
  name = error.check_field("district", asked_for else own, "is needed from a commander")
  district = error.found(state.districts.get(name))
  (name, district)
}

data UpdatesQuery is http.Query {
  district: Text?,
  cursor: Text = "",
  limit: PageSize = default_page_size,
}

data Updates {
  district: DistrictView,
  required_checks: Int,
  is_fresh_start: Bool,
  squares: List<SquareView>,
  cursor: Text,
  has_more: Bool,
}

Updates is Json { writes_null = true }

fn download(caller: SignedIn<Text>, request: Request, query: UpdatesQuery) -> Updates {
  database.read(request, state => {
    (name, district) = choose_district(state, caller, query.district)
    changes = sync.changes_since(state, district, query.cursor, query.limit)
    Updates {
      district: DistrictView { name, area: district.area },
      required_checks: state.policy.required_checks,
      is_fresh_start: changes.is_fresh_start,
      squares: changes.squares.map(((position, square)) => views.square(state, position, square)),
      cursor: changes.cursor,
      has_more: changes.has_more,
    }
  })
}
