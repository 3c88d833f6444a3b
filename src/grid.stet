// The map's geometry: one flat grid of squares, which doesn't wrap around at its edges.
import json { Json }

// With squares of 10 m, this is twice the width of Indonesia.
pub const max_coordinate = 999_999

pub type Coordinate = Int where 0 <= it <= max_coordinate

pub data Position { x: Coordinate, y: Coordinate }
pub Position is Ordered, Json

// A rectangle of squares, which includes its edges.
pub data Area { min_x: Coordinate, min_y: Coordinate, max_x: Coordinate, max_y: Coordinate }
  where min_x <= max_x, min_y <= max_y

pub Area is Json

pub fn Area.has(self, position: Position) -> Bool {
  @min_x <= position.x <= @max_x and @min_y <= position.y <= @max_y
}

// Squares touch along a side or at a corner, since fire spreads through either.
spec fn touches(a: Position, b: Position) -> Bool {
  a != b and -1 <= a.x - b.x <= 1 and -1 <= a.y - b.y <= 1
}

pub fn Position.neighbors(self) -> List<Position> {
  claim every other: Position { result.has(other) == touches(self, other) }

  var found = List<Position>()
  for x in max(@x - 1, 0)..min(@x + 1, max_coordinate) + 1 {
    for y in max(@y - 1, 0)..min(@y + 1, max_coordinate) + 1 {
      invariant every other: Position {
        found.has(other)
          == (touches(self, other) and (other.x < x or (other.x == x and other.y < y)))
      }

      if x != @x or y != @y { found.push(Position { x, y }) }
    }
  }

  found
}

// Each square after the first touches an earlier one, so there's a path between any two.
spec fn is_connected(group: [Position]) -> Bool {
  group.size > 0 and every i in 1..group.size {
    any j in 0..i { touches(group[j], group[i]) }
  }
}

// Whether the group has all of the `squares` that touch it.
spec fn is_whole(group: [Position], squares: Set<Position>) -> Bool {
  every inside in group {
    every other in squares {
      if touches(inside, other) { group.has(other) }
    }
  }
}

spec fn are_disjoint(a: [Position], b: [Position]) -> Bool {
  every it in a { not b.has(it) }
}

// Divides squares into the groups that are connected by touching.
pub fn connected_groups(squares: Set<Position>) -> List<List<Position>> {
  claim every it: Position {
    squares.has(it) == any group in result { group.has(it) }
  }

  claim every group in result { is_connected(group) and is_whole(group, squares) }
  claim every i in 0..result.size {
    every j in 0..i { are_disjoint(result[i], result[j]) }
  }

  var groups = List<List<Position>>(), left = copy squares
  while not left.is_empty() {
    invariant every it in left { squares.has(it) }
    invariant every group in groups {
      every it in group { squares.has(it) and not left.has(it) }
    }

    invariant every it in squares {
      left.has(it) or any group in groups { group.has(it) }
    }

    invariant every group in groups { is_connected(group) and is_whole(group, squares) }
    invariant every it in left {
      every other in squares {
        if touches(it, other) { left.has(other) }
      }
    }

    invariant every i in 0..groups.size {
      every j in 0..i { are_disjoint(groups[i], groups[j]) }
    }

    start = copy left.key_at(0)
    groups.push(take_group(edit left, start))
  }

  groups
}

// Removes `start` and every square that's connected to it, and returns them.
fn take_group(edit left: Set<Position>, start: Position) -> List<Position> {
  require left.has(start)
  claim every it: Position { (old left).has(it) == (left.has(it) or result.has(it)) }
  claim every it in result { not left.has(it) }
  claim is_connected(result)
  claim every it in result {
    every other in left { not touches(it, other) }
  }

  var group: List<Position> = [start], done = 0
  left.swap_remove(start)
  while done < group.size {
    invariant every it: Position { (old left).has(it) == (left.has(it) or group.has(it)) }
    invariant every it in group { not left.has(it) }
    invariant is_connected(group)
    invariant every i in 0..done {
      every other in left { not touches(group[i], other) }
    }

    square = group[done]
    neighbors = square.neighbors()
    for at, neighbor in neighbors {
      invariant done < group.size and group[done] == square
      invariant every it: Position { (old left).has(it) == (left.has(it) or group.has(it)) }
      invariant every it in group { not left.has(it) }
      invariant is_connected(group)
      invariant every i in 0..done {
        every other in left { not touches(group[i], other) }
      }

      invariant every i in 0..at { not left.has(neighbors[i]) }

      if left.swap_remove(neighbor) { group.push(neighbor) }
    }

    done += 1
  }

  group
}
