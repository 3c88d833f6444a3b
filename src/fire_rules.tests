import ./model { label_by_paths }

// The squares of a grid whose bits are set.
fn shape(bits: Int, width: Int) -> List<Position> {
  var squares = List<Position>()
  for i in 0..9 {
    if ((bits >> i) & 1) == 1 { squares.push(Position { x: i % width, y: i / width }) }
  }

  squares
}

test "the shortcut never passes a fire that's in pieces, for any change to a small one" {
  set_time_limit(120s)
  (width, size) = each((3, 9), (4, 8), (7, 7))
  shapes = List.filled_by(1 << size, bits => shape(bits, width))
  is_whole = shapes.map(squares => Set.of(label_by_paths(squares)).size <= 1)
  for was in 0..shapes.size {
    for now in 0..shapes.size {
      if not is_whole[was] or is_whole[now] { continue }
      shift = Shift { gained: Set.of(shapes[now & ~was]), lost: Set.of(shapes[was & ~now]) }
      expect not is_joined_nearby(shift, position => shapes[now].has(position))
    }
  }
}

test "the shortcut passes a fire that grows, or loses an edge or a square inside" {
  block = Set.of(shape(0b111_111_111, 3))
  changed = Set.of(shape(each(0b000_010_000, 0b000_000_111, 0b100_000_001), 3))
  expect is_joined_nearby(Shift { gained: changed }, it => block.has(it))
  expect is_joined_nearby(Shift { lost: changed }, it => block.has(it) and not changed.has(it))
}
