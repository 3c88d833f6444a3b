// Phones hold cursors in these forms, so a change that fails here makes them start afresh.
import ./grid { Area, Position }
import ./state { Square }

const district = District { area: Area { min_x: 0, min_y: 0, max_x: 9, max_y: 9 }, edition: "abc" }

// A map at revision 30. Its version is empty, since it has never been saved.
fn sample_map() -> State {
  var state = State.new()
  for _ in 0..30 { state.queue_square(Position { x: 0, y: 0 }, Square {}) }
  state
}

test "a full cursor keeps its form" {
  expect write_full(sample_map(), district, 12) == "abc-12"
  expect read_full(sample_map(), district, "abc-12") == 12
  expect read_full(sample_map(), district, each("abc-31", "abc-1_2", "abc-", "abd-12")) is none
}

test "a light cursor keeps its form between pages" {
  (text, progress) = each<(Str, Progress)>(
    ("light_abc-12_20__25_end", Progress { reached: 12, began: 20, cheap_until: 25 }),
    ("light_abc-12_20_7_99_end", Progress { reached: 12, began: 20, finished: 7, cheap_until: 99 }),
  )

  expect write_light(sample_map(), district, progress) == text
  expect read_light(sample_map(), district, text) == progress
}

test "a light cursor keeps its form after the last page" {
  last = Progress { reached: 30, began: 20, finished: 7, cheap_until: 99 }
  expect write_light(sample_map(), district, last) == "light_abc-30_end"
  expect read_light(sample_map(), district, "light_abc-12_end")
    == Progress { reached: 12, began: 30, finished: 12 }
}
