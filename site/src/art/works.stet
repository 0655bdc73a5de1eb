// All that has been done to the field. It's painted on a clear canvas over the wheat.
import ../rules/game { Game }
import ../rules/grid
import ./camp
import ./hazards
import ./pen { Pen }
import ./signals
import ./trenches

pub fn paint(pen: Pen, game: Game) {
  for square in grid.all_squares() { hazards.paint_scars(pen, game.ground, square) }
  for square in grid.all_squares() { trenches.paint(pen, game.ground, square) }
  hazards.paint_path(pen, game)
  for square in game.ground.protected { hazards.paint_fence(pen, square) }
  for square in grid.all_squares() { signals.paint(pen, game, square) }
  camp.paint(pen, game)
}
