// The field is pegged out in squares, and each square has three layers under it.

pub const columns = 9
pub const rows = 6

pub type Column = Int where 0 <= it < columns
pub type Row = Int where 0 <= it < rows

pub data Square { column: Column, row: Row }

// These run from the top down, which is the order that they're dug in.
pub table Layer | title: Str | period: Str {
  ruin          | "Ruin"     | "after the roof fell"
  villa         | "Villa"    | "the Roman floors"
  farm          | "Farm"     | "before the Romans"
}

// One layer of one square, which is what a single dig removes.
pub data Spot { square: Square, layer: Layer }

// Returns none if that's outside the field.
pub fn square_at(column: Int, row: Int) -> Square? {
  Square { column: try Column.of(column), row: try Row.of(row) }
}

// The squares of a rectangle, a row at a time, without any that are outside the field.
pub fn block(left: Int, top: Int, width: Int, height: Int) -> List<Square> {
  var squares = List<Square>()
  for row in top..top + height {
    for column in left..left + width {
      if square_at(column, row) is some(square) { squares.push(square) }
    }
  }

  squares
}

pub fn all_squares() -> List<Square> {
  claim every square: Square { result.has(square) }

  block(0, 0, columns, rows)
}

pub fn all_spots() -> List<Spot> {
  claim every spot: Spot { result.has(spot) }

  all_squares().flat_map(square => Layer.all.map(layer => Spot { square, layer }))
}

pub fn column_letter(column: Column) -> Char { Char(u8(column) + 'A') }

pub fn Square.label(self) -> Text { "{column_letter(@column)}{@row + 1}" }

pub fn Square.moved(self, right: Int, down: Int) -> Square? {
  square_at(@column + right, @row + down)
}

// A diagonal step counts as one.
pub fn Square.steps_to(self, other: Square) -> Int {
  max((@column - other.column).abs(), (@row - other.row).abs())
}

pub fn Spot.label(self) -> Text { "{@square.label()} {@layer.name} layer" }

expect all_squares().size == 54
expect block(-1, 4, 3, 3).map(square => square.label()) == ["A5", "B5", "A6", "B6"]
expect Square { column: 8, row: 0 }.moved(1, 0) is none
expect Square { column: 1, row: 4 }.steps_to(Square { column: 3, row: 1 }) == 3
