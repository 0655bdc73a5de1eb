// The reconstruction: the villa in its prime, as far as the century's records can show it.
import random
import ./scenes
import ../rules/game { Game }
import ../rules/grid { Square }
import ../rules/outcome { detail }
import ../rules/site { Plot }
import ./brush { Brush }
import ./buildings
import ./landscape
import ./pen { Pen, at, box, fill_area, ink, paper, write }

pub const width = 1000
pub const height = 600

// `progress` runs from 0 to 1 as the buildings rise, starting with the farthest.
pub fn paint(pen: Pen, game: Game, progress: F64) {
  fill_area(pen, box(0.0, 0.0, F64(width), F64(height)), paper)
  write(pen, "The villa", at(840.0, 60.0), ink, style: "italic 34px")
  write(pen, "as it stood in about AD 320", at(840.0, 90.0), ink, style: "italic 15px")

  land = Brush { pen, origin: at(404.0, 66.0) }
  for square in grid.all_squares() { paint_ground(brush_at(land, square), game, square) }
  landscape.paint_sides(land)
  landscape.paint_hedge(land)
  for square in grid.all_squares().filter(one => is_drawn(game, one)) {
    plot = game.ground.site.plot_at(square) else continue
    rise = (progress * 2.4 - F64(square.column + square.row) * 0.1).clamp(0.0, 1.0)
    brush = Brush {
      ..brush_at(land, square),
      is_sketch: detail(game.ground, square) == :sketched,
      rise,
    }

    if rise > 0.0 { paint_room(brush, game, plot, square) }
  }
}

fn brush_at(land: Brush, square: Square) -> Brush {
  land.moved(F64(square.column), F64(square.row))
}

fn is_drawn(game: Game, square: Square) -> Bool {
  detail(game.ground, square) is :sketched | :painted
}

fn paint_ground(brush: Brush, game: Game, square: Square) {
  site = game.ground.site
  plot = site.plot_at(square)
  room = plot?.room
  match detail(game.ground, square) {
    :blank => {
      // A threat can leave a blank in a room that nobody has seen.
      note = if plot is some(its) and game.recognizes(its) { "{its.room.title}?" } else { "" }
      return landscape.paint_blank(brush, note)
    }
    :sketched => brush.flat(1.01, 1.01, 0xe6d6b6)
    :painted => if room is some(known) { brush.flat(1.01, 1.01, buildings.floor_color(known)) }
    :buried => {
      var rng = random.stream(square.column, square.row)
      landscape.paint_wheat(brush, edit rng)
      if room?.is_indoors == true {
        landscape.paint_crop_marks(brush, buildings.edges_of(site, square))
      }
    }
  }

  if site.track.has(square) { landscape.paint_track(brush) }
}

fn paint_room(brush: Brush, game: Game, plot: Plot, square: Square) {
  edges = buildings.edges_of(game.ground.site, square)
  if plot.room.is_indoors { buildings.paint_far_walls(brush, edges) }
  if plot.room == :garden { buildings.paint_far_columns(brush, edges) }

  drawn = plot.squares.filter(one => is_drawn(game, one))
  index = drawn.find(square) else panic("only a square that's drawn is furnished")
  for scene in scenes.shown_in(plot.room, index, drawn.size, game.journal.papers) {
    scenes.paint(brush, scene)
  }

  if plot.room.is_indoors { buildings.paint_near_walls(brush, edges) }
  if plot.room == :garden { buildings.paint_near_columns(brush, edges) }
}
