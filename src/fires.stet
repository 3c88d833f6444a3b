// The routes that show fires and their history.
import error
import json { Json }
import server/http { Request, SignedIn }
import server/verbs { Verbs }
import ./paging { PageQuery }
import ./state { database, Fire, FireEvent, FireId, State }
import ./views { FireLabel, label, SquarePage }

pub fn add_routes(edit router: http.Router<Text>) {
  router.read("GET /fires", list)
  router.read("GET /fires/:id", show)
  router.read("GET /fires/:id/squares", list_squares)
  router.read("GET /fires/:id/events", list_events_of_fire)
  router.read("GET /events", list_events)
}

type Status = active | out | joined

data FireView {
  id: FireId,
  name: Text,
  status: Status,
  size: Int,
  joined_into: FireLabel?,
  earliest_out_at: Moment?,
}

FireView is Json { writes_null = true }

fn view(state: State, id: FireId) -> FireView {
  fire = error.found(state.fires.get(id))
  FireView {
    id,
    name: fire.name,
    status: status_of(fire),
    size: state.fire_size(id),
    joined_into: if fire.status is :joined(into) { label(state, into) } else { none },
    earliest_out_at: state.earliest_out_of(id),
  }
}

fn status_of(fire: Fire) -> Status {
  match fire.status {
    :active => :active
    :out => :out
    :joined(_) => :joined
  }
}

fn show(_: SignedIn<Text>, request: Request, id: FireId) -> FireView {
  database.read(request, state => view(state, id))
}

data StatusQuery is http.Query { status: Status? }
data FirePage { fires: List<FireView>, next: Text? }
FirePage is Json { writes_null = true }

fn list(_: SignedIn<Text>, request: Request, query: PageQuery, filter: StatusQuery) -> FirePage {
  database.read(request, state => {
    page = state.fires.all().page(query.from, query.limit, (id, fire) => {
      is_wanted = filter.status is none or filter.status == status_of(fire)
      if is_wanted { some(view(state, id)) } else { none }
    })

    FirePage { fires: page.items, next: page.next }
  })
}

fn list_squares(_: SignedIn<Text>, request: Request, id: FireId, query: PageQuery) -> SquarePage {
  database.read(request, state => {
    _ = error.found(state.fires.get(id))
    rows = state.squares.all_with_key(it => it.fire, id)
    page = rows.page(query.from, query.limit, (at, square) => views.square(state, at, square))
    SquarePage { squares: page.items, next: page.next }
  })
}

type EventKind = started | joined | split | went_out | rekindled

// `other_fire` is the one that `fire` joined or split from.
data EventView {
  number: Int,
  recorded_at: Moment,
  fire: FireLabel,
  kind: EventKind,
  other_fire: FireLabel?,
}

EventView is Json { writes_null = true }

data EventPage { events: List<EventView>, next: Text? }
EventPage is Json { writes_null = true }

fn view_event(state: State, number: Int, event: FireEvent) -> EventView {
  EventView {
    number,
    recorded_at: event.recorded_at,
    fire: label(state, event.fire),
    kind: match event.change {
      :started => :started
      :joined(_) => :joined
      :split(_) => :split
      :went_out => :went_out
      :rekindled => :rekindled
    },
    other_fire: event.other_fire().map(id => label(state, id)),
  }
}

fn list_events(_: SignedIn<Text>, request: Request, query: PageQuery) -> EventPage {
  database.read(request, state => {
    rows = state.events.all().reversed()
    page = rows.page(query.from, query.limit, (number, event) => view_event(state, number, event))
    EventPage { events: page.items, next: page.next }
  })
}

fn list_events_of_fire(
  _: SignedIn<Text>,
  request: Request,
  id: FireId,
  query: PageQuery,
) -> EventPage {
  database.read(request, state => {
    _ = error.found(state.fires.get(id))
    rows = state.events.all_with_key(it => it.fire, id).reversed()
    page = rows.page(query.from, query.limit, (number, event) => view_event(state, number, event))
    EventPage { events: page.items, next: page.next }
  })
}
