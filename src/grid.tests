// Returns the sizes of the groups in a picture, in which each # is a square.
fn group_sizes(rows: [Str]) -> List<Int> {
  var squares = Set<Position>()
  for y, row in rows {
    for x, byte in row.bytes {
      if byte == '#' { squares.add(Position { x, y }) }
    }
  }

  connected_groups(squares).map(group => Int(group.size)).sorted()
}

test "squares that share a side or a corner are one group" {
  expect group_sizes([]) == []
  expect group_sizes(["##.#"]) == [1, 2]
  expect group_sizes(["#.#", ".#.", "#.#"]) == [5]
}

test "an island inside a ring is a group of its own" {
  expect group_sizes(["#####", "#...#", "#.#.#", "#...#", "#####"]) == [1, 16]
}

test "the grid doesn't wrap around" {
  expect Position { x: each(0, max_coordinate), y: each(0, max_coordinate) }.neighbors().size == 3
}
