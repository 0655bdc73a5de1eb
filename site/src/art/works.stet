// All that has been done to the field. It's painted on a clear canvas over the wheat.
import ../rules/game { Game }
import ../rules/grid { Square }
import ./camp
import ./hazards
import ./pen { Pen, around, disc, fill_area, frame, ink, tag, write }
import ./plan
import ./signals
import ../rules/surveys { Survey }
import ./trenches

pub fn paint(pen: Pen, game: Game) {
  for square in grid.all_squares() { hazards.paint_scars(pen, game.ground, square) }
  for square in grid.all_squares() { trenches.paint(pen, game.ground, square) }
  hazards.paint_path(pen, game)
  for square in game.ground.protected { hazards.paint_fence(pen, square) }
  for square in grid.all_squares() { signals.paint(pen, game, square) }
  camp.paint(pen, game)
}

// `pixel` is how many of the drawing's units go to a pixel on the screen. On a small field, the
// lettering stops shrinking with it.
pub fn paint_names(pen: Pen, game: Game, pixel: F64) {
  for plot in game.ground.site.plots {
    if game.recognizes(plot) {
      tag(pen, plot.room.title, plan.area_around(plot.squares), max(15.0, 13.0 * pixel))
    }
  }

  paint_grid_labels(pen, max(17.0, 16.0 * pixel))
  hazards.paint_sign(pen, game, max(20.0, 13.0 * pixel))
}

fn paint_grid_labels(pen: Pen, size: F64) {
  (style, gap) = ("bold {size}px", 9.0 + size / 4.0)
  for square in grid.all_squares() {
    area = plan.area_of(square)
    if square.row == 0 {
      letter = "{grid.column_letter(square.column)}"
      write(pen, letter, area.point(0.5, 0.0).plus(0.0, -gap), ink, style: style)
    }

    if square.column == 0 {
      write(pen, "{square.row + 1}", area.point(0.0, 0.5).plus(-gap - 3.0, 0.0), ink, style: style)
    }
  }
}

pub fn paint_reach(pen: Pen, survey: Survey) {
  area = plan.area_around(grid.all_squares().filter(square => survey.covers(square)))
  fill_area(pen, area, "#1f66a82b")
  frame(pen, area, "#1f66a8", 3.0)
}

pub fn paint_cursor(pen: Pen, selected: Square?, hovered: Square?) {
  if hovered is some(square) { fill_area(pen, plan.area_of(square), "#ffffff33") }
  if selected is some(square) {
    frame(pen, plan.area_of(square), ink, 6.0)
    frame(pen, plan.area_of(square), "#ffffff", 3.0)
  }
}

// A cloud that hides a fresh pit, and has blown away when `progress` reaches 1.
pub fn paint_dust(pen: Pen, square: Square, progress: F64) {
  center = plan.area_of(square).center()
  for puff in 0..21 {
    drift = around(puff * 8, 21, F64(puff) * 2.0 + progress * 34.0)
    color = "rgb({196 + puff} {168 + puff} {122 + puff} / {1.0 - progress})"
    disc(pen, center.plus(drift.x, drift.y - progress * 16.0), 22.0 - progress * 12.0, color)
  }
}
