// Lays out the buried villa. A field's number decides all of it, and nothing here is random in
// any other way.
import random { Rng }
import unicode
import ./clues { Clue, Room }
import ./grid { Spot, Square }

pub const field_count = 999

const house_width = 5
const house_height = 3

pub type FieldNumber = Int where 1 <= it <= field_count

// The rectangle of squares that a room covers, a row at a time.
pub data Plot { room: Room, squares: List<Square> }

pub data Deposit { clue: Clue, spot: Spot }

pub data Site { plots: List<Plot>, deposits: List<Deposit>, track: List<Square> }

// Reads a field's number as a player types it: digits alone, with any spaces around them.
pub fn parse_field(entry: Str) -> FieldNumber? {
  spec digits = unicode.trim(entry).bytes
  spec number = value_of_digits(digits, 10)
  claim (result is not none) == ((every c in digits { '0' <= c <= '9' }) and 1 <= number <= 999)
  claim if result is some(field) { field == number }

  FieldNumber.of(try unicode.trim(entry).parse_digits(10))
}

pub fn bury(field: FieldNumber) -> Site {
  var rng = random.new(field)
  (left, top) = (rng.between(1, 3), rng.between(0, 1))
  track = grid.block(left + house_width / 2, top + house_height, 1, grid.rows)
  var plots = house_plots(left, top, edit rng)

  // The largest go first, while there's most room.
  for (room, width, height) in outbuildings {
    plots.push(Plot { room, squares: find_space(plots, track, width, height, edit rng) })
  }

  var deposits = List<Deposit>()
  for plot in plots { deposits.append(scatter(plot, edit rng)) }

  Site { plots, deposits, track }
}

const outbuildings: List<(Room, Int, Int)> = [
  (:vineyard, 2, 2), (:granary, 2, 1), (:byre, 1, 2), (:forge, 1, 1), (:well, 1, 1), (:tomb, 1, 1),
]

// The house stands on three sides of its courtyard, which opens to the south.
fn house_plots(left: Int, top: Int, edit rng: Rng) -> List<Plot> {
  var wings: List<Room> = [:dining, :study, :kitchen, :baths]
  rng.shuffle(edit wings)
  [
    Plot { room: wings[0], squares: grid.block(left, top, 2, 1) },
    Plot { room: :shrine, squares: grid.block(left + 2, top, 1, 1) },
    Plot { room: wings[1], squares: grid.block(left + 3, top, 2, 1) },
    Plot { room: wings[2], squares: grid.block(left, top + 1, 1, 2) },
    Plot { room: :garden, squares: grid.block(left + 1, top + 1, 3, 2) },
    Plot { room: wings[3], squares: grid.block(left + 4, top + 1, 1, 2) },
  ]
}

// Picks an empty rectangle, and prefers one that touches no other building.
fn find_space(
  plots: [Plot],
  track: [Square],
  width: Int,
  height: Int,
  edit rng: Rng,
) -> List<Square> {
  built = plots.flat_map(plot => plot.squares)
  free = grid.all_squares()
    .map(corner => grid.block(corner.column, corner.row, width, height))
    .filter(squares => squares.size == width * height)
    .filter(squares => not squares.any(square => built.has(square) or track.has(square)))
  detached = free.filter(squares => not touches(squares, built))
  rng.choice(if detached.is_empty() { free } else { detached }) else panic("the field is full")
}

fn touches(squares: [Square], others: [Square]) -> Bool {
  squares.any(square => others.any(other => square.steps_to(other) <= 1))
}

// An object lies in one square of its room, but a trace is spread through all of them.
fn scatter(plot: Plot, edit rng: Rng) -> List<Deposit> {
  var deposits = List<Deposit>()
  for clue in Clue.all.filter(clue => clue.room == plot.room) {
    squares = if clue.kind is :trace(_) { plot.squares } else { rng.sample(plot.squares, 1) }
    for square in squares {
      deposits.push(Deposit { clue, spot: Spot { square, layer: clue.layer } })
    }
  }

  deposits
}

pub fn Site.plot_at(self, square: Square) -> Plot? {
  @plots.first_where(plot => plot.squares.has(square))
}
