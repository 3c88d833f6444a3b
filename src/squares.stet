// The routes that upload observations, and show one square.
import error
import json { Json }
import server/http { Request, Response, SignedIn }
import server/verbs { Verbs }
import ./evidence { Finding, GapHours, max_clock_lead, Observation, RequiredChecks }
import ./fire_map { Sighting }
import ./grid { Coordinate, Position }
import ./limits
import ./paging { PageQuery }
import ./state { database }
import ./views { SquareView }
import ./writes

pub fn add_routes(edit router: http.Router<Text>) {
  router.with(limits.map_change, group => group.write("POST /observations", accept_upload))
  router.read("GET /squares/:x/:y", show)
  router.read("GET /squares/:x/:y/observations", list_observations)
}

const max_upload_size = 1_000

// The start of 1990. A clock that was never set says 1970 or 1980, and a fire that it dated would
// count as earlier than every check, and leave its square out.
const earliest_time = Moment.from_seconds(631_152_000)

// A check that's dated further ahead would count as later than a fire that's seen today, and a sign
// of burning would keep its square from ever going out.
fn is_believable(seen_at: Moment, now: Moment) -> Bool {
  earliest_time <= seen_at <= now + max_clock_lead
}

// Whatever lead a clock is allowed, nothing that was accepted by `now` hides a later sign.
pub proof fn accepted_checks_never_hide_later_signs(
  observations: [Observation],
  now: Moment,
  sign: Observation,
  required: RequiredChecks,
  gap: GapHours,
) {
  require observations.has(sign), sign.finding is not :clear, sign.seen_at >= now
  require every it in observations { it == sign or is_believable(it.seen_at, now) }

  claim evidence.summarize(observations, gap).state(required) is :burning | :smoldering
}

type Sightings = List<Sighting>
  where it.size <= max_upload_size, "can have at most 1000 observations"

data Upload is Json { observations: Sightings }
data Receipt is Json { added: Int, already_known: Int }

fn accept_upload(caller: SignedIn<Text>, request: Request, sent: Upload) -> Response {
  writes.change(request, caller, (state, tx) => {
    if sent.observations.find_where(it => not is_believable(it.seen_at, tx.now)) is some(index) {
      refusal = error.bad_request("is in the future, or before 1990", code: "bad_time")
      fail error.with_field(refusal, "observations[{index}].seen_at")
    }

    reporter = tx.members.get(tx.user_id) else panic("a caller is a member")
    added = fire_map.record(edit state, sent.observations, reporter.name, tx.now)
    http.json_of(200, Receipt { added, already_known: sent.observations.size - added })
  })
}

fn show(_: SignedIn<Text>, request: Request, x: Coordinate, y: Coordinate) -> SquareView {
  position = Position { x, y }
  database.read(request, state => views.square(state, position, state.square(position)))
}

data ReportView {
  seen_at: Moment,
  finding: Finding,
  reporter: Text,
  uploaded_at: Moment,
  counts: Bool,
}

data ReportPage { observations: List<ReportView>, next: Text? }
ReportPage is Json { writes_null = true }

fn list_observations(
  _: SignedIn<Text>,
  request: Request,
  x: Coordinate,
  y: Coordinate,
  query: PageQuery,
) -> ReportPage {
  database.read(request, state => {
    position = Position { x, y }
    gap = state.policy.check_gap_hours
    counted = Set.of(evidence.counted_checks(state.observations_of(position), gap))
    newest_first = state.reports.all().under(position).reversed()
    page = newest_first.page(query.from, query.limit, ((_, seen_at, _), report) => ReportView {
      seen_at,
      finding: report.finding,
      reporter: report.reporter,
      uploaded_at: report.uploaded_at,
      counts: counted.has(seen_at),
    })

    ReportPage { observations: page.items, next: page.next }
  })
}
