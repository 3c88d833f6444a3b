// Light downloads of maps on which hundreds of squares catch and go out at a time.
// fire_map.tests has those of small maps, square by square.
import random
import ./evidence { Finding }
import ./fire_map { Sighting }

// The map has five rows that don't touch, and the last is outside the district.
const district = District { area: Area { min_x: 0, min_y: 0, max_x: 999, max_y: 7 }, edition: "a" }

type Phone { on_fire: Set<Position> = Set(), cursor: Text = "" }

fn Phone.download(edit self, state: State, limit: Int) -> Changes {
  page = changes_since(state, district, @cursor, limit, is_light: true)
  if page.is_fresh_start { @on_fire = Set() }
  for (at, square) in page.squares {
    if square.fire is none { _ = @on_fire.swap_remove(at) } else { @on_fire.add(at) }
  }

  @cursor = page.cursor
  page
}

// Catches up while the map stands still, and returns whether that started afresh.
fn expect_cheap_catch_up(state: State, take phone: Phone, limit: Int) -> Bool {
  on_fire = Set.of(state.squares.all().keys().filter(at => {
    district.area.has(at) and state.state_of(state.square(at)).is_on_fire
  }))

  var pages: List<Changes> = [phone.download(state, limit)]
  while pages[pages.size - 1].has_more { pages.push(phone.download(state, limit)) }

  expect phone.on_fire == on_fire
  expect pages.sum(page => page.squares.count(it => not on_fire.has(it.0)))
    <= max(500, on_fire.size)
  expect not pages[1..].any(page => page.is_fresh_start)
  pages[0].is_fresh_start
}

const lengths: List<Size> = [1, 250, 251, 500, 501]
const limits: List<Int> = [7, 200, 500]

test "catching up never sends a light phone too many squares that are out" (seed: u64) {
  set_time_limit(120s)
  var rng = random.new(seed), state = State.new(), phones = List.filled(3, Phone {})
  state.policy.required_checks = 1
  for day in 0..12 {
    (y, seen_at) = (2 * rng.below(5), Moment.epoch() + 24h * day)
    finding: Finding = if state.square(Position { x: 0, y }).fire is none {
      :burning
    } else {
      :clear
    }

    row = List.filled_by(lengths[rng.below(lengths.size)], x => Sighting { x, y, seen_at, finding })
    _ = fire_map.record(edit state, row, "ani", seen_at)

    for edit phone in phones {
      expect expect_cheap_catch_up(state, phone, 7) == expect_cheap_catch_up(state, phone, 5_000)
      if rng.below(2) == 0 { _ = phone.download(state, limits[rng.below(limits.size)]) }
    }
  }
}
