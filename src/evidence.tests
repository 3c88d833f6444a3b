// Reads a story such as "B1 c2 c3", which is flames on day 1 and clear checks on days 2 and 3. "S"
// is smoldering.
fn state_after(story: Str, required: RequiredChecks, gap: GapHours = 0) -> SquareState {
  observations = story.words().map(word => Observation {
    seen_at: Moment.epoch() + 24h * (word[1..].to_int() else panic("a word ends with its day")),
    finding: match word[0] {
      'B' => :burning
      'S' => :smoldering
      else => :clear
    },
  })

  summarize(observations, gap).state(required)
}

test "ground that never burned is unvisited or clear, and never out" {
  expect state_after("", 3) == :unvisited
  expect state_after("c1", 3) == :clear
  expect state_after("c1 c2 c3", 3) == :clear
}

test "a square cools until it has the required checks" {
  expect state_after("B1", 3) == :burning
  expect state_after("B1 S2", 3) == :smoldering
  expect state_after("B1 c2 c3", 3) == :cooling
  expect state_after("B1 c2 c3 c4", 3) == :out
  expect state_after("S1 c2", 1) == :out
}

test "a late sign of burning cancels just the checks that weren't after it" {
  expect state_after("B1 c2 c4 c6 S0", 3) == :out
  expect state_after("B1 c2 c4 c6 S3", 3) == :cooling
  expect state_after("B1 c2 c4 c6 S7", 3) == :smoldering
}

test "in a tie, the worse finding wins" {
  expect state_after("c1 S1", 1) == :smoldering
  expect state_after(each("B1 S1", "S1 B1"), 1) == :burning
}

test "a repeated check counts once" { expect state_after("B1 c2 c2 c2", 2) == :cooling }

test "a check that's too early doesn't count, and doesn't restart the wait" {
  expect state_after("B1 c2 c3 c4", 2, gap: 72) == :cooling
  expect state_after("B1 c2 c3 c4 c5", 2, gap: 72) == :out
  expect state_after("B1 c2 c5 c7", 3, gap: 72) == :cooling
}

test "the first check doesn't wait for the gap" { expect state_after("B1 c2", 1, gap: 720) == :out }
