// Where things are in the picture of the field, which is seen from above.
import ../rules/grid { Square }
import ./pen { Area, Point, box }

pub const width = 1000
pub const height = 740

const side = 100.0
const margin = 50.0

pub fn area_of(square: Square) -> Area {
  box(margin + F64(square.column) * side, margin + F64(square.row) * side, side, side)
}

// The squares have to be a rectangle, listed from its top left to its bottom right.
pub fn area_around(squares: [Square]) -> Area {
  (first, last) = (area_of(squares[0]), area_of(squares[squares.size - 1]))
  box(first.x, first.y, last.x + side - first.x, last.y + side - first.y)
}

pub fn square_under(point: Point) -> Square? {
  grid.square_at(try index_at(point.x), try index_at(point.y))
}

fn index_at(distance: F64) -> Int? { ((distance - margin) / side).floor().to_int() }

expect square_under(Point { x: 49.0, y: 60.0 }) is none
expect square_under(Point { x: 251.0, y: 149.0 })?.label() == "C1"
expect square_under(Point { x: 949.0, y: 649.0 })?.label() == "I6"
expect square_under(Point { x: 500.0, y: 651.0 }) is none
