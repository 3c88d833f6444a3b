// The routes with which a patrol keeps up with its district.
import error
import json { Json }
import server/http { Request, SignedIn }
import server/verbs { Verbs }
import ./districts { DistrictView }
import ./due
import ./evidence { SquareState }
import ./paging { PageQuery, PageSize, default_page_size }
import ./state { database, District, State }
import ./sync
import ./views { FireLabel, SquareView }

pub fn add_routes(edit router: http.Router<Text>) {
  router.read("GET /updates", download)
  router.read("GET /due", list_due)
}

// Returns the district that was asked for, or else the caller's own.
fn choose_district(state: State, caller: SignedIn<Text>, asked_for: Text?) -> (Text, District) {
  own = state.patrols.get(caller.id)?.district
  name = error.check_field("district", asked_for else own, "is needed from a commander")
  district = error.found(state.districts.get(name))
  (name, district)
}

// Asks for a light download.
type Only = on_fire

data UpdatesQuery is http.Query {
  district: Text?,
  only: Only?,
  cursor: Text = "",
  limit: PageSize = default_page_size,
}

data Updates {
  district: DistrictView,
  required_checks: Int,
  check_gap_hours: Int,
  is_fresh_start: Bool,
  squares: List<SquareView>,
  cursor: Text,
  has_more: Bool,
  due: DuePage,
}

Updates is Json { writes_null = true }

fn download(caller: SignedIn<Text>, request: Request, query: UpdatesQuery) -> Updates {
  now = Clock.now()
  database.read(request, state => {
    (name, district) = choose_district(state, caller, query.district)
    changes = if query.only is :on_fire {
      sync.light_page(state, district, query.cursor, query.limit)
    } else {
      sync.full_page(state, district, query.cursor, query.limit)
    }

    Updates {
      district: DistrictView { name, area: district.area },
      required_checks: state.policy.required_checks,
      check_gap_hours: state.policy.check_gap_hours,
      is_fresh_start: changes.is_fresh_start,
      squares: changes.squares.map(((position, square)) => views.square(state, position, square)),
      cursor: changes.cursor,
      has_more: changes.has_more,
      due: due_page(state, district, now, "", query.limit),
    }
  })
}

data DueView {
  x: Int,
  y: Int,
  state: SquareState,
  fire: FireLabel?,
  due_at: Moment,
  checks_needed: Int,
  next_check_at: Moment?,
  earliest_out_at: Moment?,
}

DueView is Json { writes_null = true }

data DuePage { places: List<DueView>, next: Text? }
DuePage is Json { writes_null = true }

fn due_page(state: State, district: District, now: Moment, from: Str, limit: Int) -> DuePage {
  page = due.due_places(state, district.area, now, from, limit)
  places = page.items.map(place => DueView {
    x: place.position.x,
    y: place.position.y,
    state: state.state_of(place.square),
    fire: place.square.fire.map(id => views.label(state, id)),
    due_at: place.due_at,
    checks_needed: state.policy.required_checks - place.square.evidence.clear_checks,
    next_check_at: state.plan_of(place.square)?.next_check_at,
    earliest_out_at: state.plan_of(place.square)?.earliest_out_at,
  })

  DuePage { places, next: page.next }
}

data DistrictQuery is http.Query { district: Text? }

fn list_due(
  caller: SignedIn<Text>,
  request: Request,
  query: PageQuery,
  chosen: DistrictQuery,
) -> DuePage {
  now = Clock.now()
  database.read(request, state => {
    (_, district) = choose_district(state, caller, chosen.district)
    due_page(state, district, now, query.from, query.limit)
  })
}
