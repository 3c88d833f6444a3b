// The map's geometry: one flat grid of squares, which doesn't wrap around at its edges.
import json { Json }

// With squares of 10 m, this is twice the width of Indonesia.
pub const max_coordinate = 999_999

pub type Coordinate = Int where 0 <= it <= max_coordinate

pub data Position { x: Coordinate, y: Coordinate }
pub Position is Ordered, Json

// A rectangle of squares, which includes its edges.
pub data Area { min_x: Coordinate, min_y: Coordinate, max_x: Coordinate, max_y: Coordinate }
  where min_x <= max_x, min_y <= max_y

pub Area is Json
