// The words on the field: the rooms' names, the grid's labels and the coming threat's sign.
import ../rules/game { Game }
import ../rules/grid
import ./hazards
import ./pen { Pen, ink, tag, write }
import ./plan

// `pixel` is how many of the drawing's units go to a pixel on the screen. On a small field, the
// lettering stops shrinking with it.
pub fn paint(pen: Pen, game: Game, pixel: F64) {
  paint_room_names(pen, game, max(15.0, 13.0 * pixel))
  paint_grid_labels(pen, max(17.0, 16.0 * pixel))
  hazards.paint_sign(pen, game, max(20.0, 13.0 * pixel))
}

fn paint_room_names(pen: Pen, game: Game, size: F64) {
  for plot in game.ground.site.plots {
    if game.recognizes(plot) {
      tag(pen, plot.room.title, plan.area_around(plot.squares), size)
    }
  }
}

fn paint_grid_labels(pen: Pen, size: F64) {
  (style, gap) = ("bold {size}px", 9.0 + size / 4.0)
  for square in grid.all_squares() {
    area = plan.area_of(square)
    if square.row == 0 {
      letter = "{grid.column_letter(square.column)}"
      write(pen, letter, area.point(0.5, 0.0).plus(0.0, -gap), ink, style: style)
    }

    if square.column == 0 {
      write(pen, "{square.row + 1}", area.point(0.0, 0.5).plus(-gap - 3.0, 0.0), ink, style: style)
    }
  }
}
