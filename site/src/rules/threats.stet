// What's going to be done to the field, whether or not it has been dug by then.
import ./grid { Layer, Spot, Square }
import ./site { FieldNumber }

// A threat strikes as its season ends, and takes every layer down to `deepest`.
pub table Threat | title: Str | announced: Int | strikes: Int | deepest: Layer {
  plow           | "plow"     | 1936           | 1946         | :ruin
  gas_main       | "gas main" | 1956           | 1966         | :villa
  bypass         | "bypass"   | 1986           | 1996         | :farm
}

// The threat that has been announced by that year's season, and hasn't struck yet.
pub fn coming_in(year: Int) -> Threat? {
  claim every threat: Threat {
    (result == threat) == (threat.announced <= year <= threat.strikes)
  }

  Threat.all.first_where(threat => threat.announced <= year <= threat.strikes)
}

// Where the threats run on one field.
pub data Paths { field: FieldNumber }

pub fn Paths.crosses(self, threat: Threat, square: Square) -> Bool {
  // The rules count rows and columns from 1.
  spec row = square.row + 1
  spec column = square.column + 1
  claim result == match threat {
    :plow => 1 + @field % 4 <= row <= 3 + @field % 4
    :gas_main => 2 + @field % 7 <= column <= 3 + @field % 7
    :bypass => 1 + @field % 5 <= row <= 2 + @field % 5
  }

  match threat {
    :plow => 0 <= square.row - @field % 4 < 3
    :gas_main => 0 <= square.column - 1 - @field % 7 < 2
    :bypass => 0 <= square.row - @field % 5 < 2
  }
}

pub fn Paths.reaches(self, threat: Threat, spot: Spot) -> Bool {
  spec is_shallow_enough = match threat {
    :plow => spot.layer == :ruin
    :gas_main => spot.layer != :farm
    :bypass => true
  }

  claim result == (@crosses(threat, spot.square) and is_shallow_enough)

  @crosses(threat, spot.square) and Int(spot.layer) <= Int(threat.deepest)
}

// A rectangle, from its top left to its bottom right.
pub fn Paths.squares(self, threat: Threat) -> List<Square> {
  claim every square: Square { result.has(square) == @crosses(threat, square) }

  grid.all_squares().filter(square => @crosses(threat, square))
}
