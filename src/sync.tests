// When a light download starts afresh. fire_map.tests compares what it lists with the model.
import random
import ./evidence { Finding }
import ./fire_map { Sighting }
import ./phones { Phone }

// Each test's map has rows that don't touch, of which the last, at a y of 8, is outside this.
const district = District { area: Area { min_x: 0, min_y: 0, max_x: 999, max_y: 7 }, edition: "a" }

fn light_phone(max_out: Int) -> Phone { Phone { district, is_light: true, max_out } }

fn on_fire_in_district(state: State) -> Set<Position> {
  Set.of(state.squares.all().keys().filter(at => {
    district.area.has(at) and state.state_of(state.square(at)).is_on_fire
  }))
}

fn count_out(state: State, pages: [Changes]) -> Int {
  pages.sum(page => page.squares.count(it => state.state_of(it.1) is :out))
}

// Catches up while the map stands still, and returns whether that started afresh.
fn expect_cheap_catch_up(state: State, take phone: Phone, limit: Int) -> Bool {
  (pages, on_fire) = (phone.catch_up(state, limit), on_fire_in_district(state))
  expect Set.of(phone.squares.keys()) == on_fire
  expect count_out(state, pages) <= max(phone.max_out, on_fire.size)
  expect not pages[1..].any(page => page.is_fresh_start)
  pages[0].is_fresh_start
}

// Sets part of a row burning, or puts it out if its first square is on fire.
fn flip(edit state: State, from: Position, length: Size, day: Int) {
  finding: Finding = if state.square(from).fire is none { :burning } else { :clear }
  seen_at = Moment.epoch() + 24h * day
  row = List.filled_by(length, i => Sighting { x: from.x + i, y: from.y, seen_at, finding })
  _ = fire_map.record(edit state, row, "ani", seen_at)
}

const lengths: List<Size> = [1, 250, 251, 500, 501]
const limits: List<Int> = [7, 200, 500]

test "catching up never sends a light phone too many squares that are out" (seed: u64) {
  set_time_limit(120s)
  var rng = random.new(seed), state = State.new(), phones = List.filled(3, light_phone(500))
  state.policy.required_checks = 1
  for day in 0..12 {
    flip(edit state, Position { x: 0, y: 2 * rng.below(5) }, lengths[rng.below(lengths.size)], day)
    for edit phone in phones {
      expect expect_cheap_catch_up(state, phone, 7) == expect_cheap_catch_up(state, phone, 5_000)
      if rng.below(2) == 0 { _ = phone.download(state, limits[rng.below(limits.size)]) }
    }
  }
}

// The bound is small here, so that single squares take a download past it, even between its pages.
test "a light cursor starts afresh just when following it would bring too many" (seed: u64) {
  set_time_limit(120s)
  var rng = random.new(seed), state = State.new()
  var phones = List.filled_by(4, i => light_phone(i))
  state.policy.required_checks = 1
  for day in 0..80 {
    flip(edit state, Position { x: rng.below(3), y: 2 * rng.below(5) }, rng.below(2) + 1, day)
    for edit phone in phones {
      var unbounded = Phone { ..phone, max_out: 1_000 }
      would_bring = count_out(state, unbounded.catch_up(state, 1))
      is_too_many = would_bring > phone.max_out and would_bring > on_fire_in_district(state).size
      for limit in [1, 2, 100] {
        expect expect_cheap_catch_up(state, phone, limit)
          == (is_too_many or phone.cursor.is_empty())
      }

      if rng.below(6) == 0 { _ = phone.download(state, rng.below(6) + 1) }
    }
  }
}
