// What the surveys have shown. A square that still holds something gets a card, with a band for
// each layer from the top down.
import ../rules/game { Game }
import ../rules/grid { Layer, Spot, Square }
import ../rules/surveys { Signal }
import ./pen { Pen, Point, box, disc, fill_area, frame, ink, line, polygon }
import ./plan

const band_height = 14.0
const card_width = 46.0

pub fn paint(pen: Pen, game: Game, square: Square) {
  area = plan.area_of(square)
  top = game.ground.top_layer(square) else return
  is_opened = game.ground.is_opened(square)
  if not is_opened { paint_coverage(pen, game, square) }
  bands = Layer.all.map(layer => game.signals_at(Spot { square, layer }))
  if bands.all(signals => signals.is_empty()) { return }

  // In an open pit the card moves to a corner, to leave the floor in view.
  corner = if is_opened { area.point(0.5, 0.54) } else { area.point(0.27, 0.33) }
  for depth, signals in bands {
    band = box(corner.x, corner.y + F64(depth) * band_height, card_width, band_height)
    if depth < Int(top) { continue }
    fill_area(pen, band, ["#fffaf0", "#f6ddc6", "#ddd0bd"][depth])
    frame(pen, band, "#3a2c1e99", 0.8)
    for signal in signals {
      paint_symbol(
        pen,
        signal,
        band.point(0.2 + 0.3 * F64(Int(signal)), 0.5),
        4.5,
        color_of(signal),
      )
    }
  }
}

// Dashes say what has been looked for in a square, whether or not it was there. They're nothing
// like a card's symbols, which say that it was.
fn paint_coverage(pen: Pen, game: Game, square: Square) {
  area = plan.area_of(square)
  checked = Signal.all.filter(signal => surveys.have_checked(game.surveys, square, signal))
  if not checked.is_empty() { fill_area(pen, area.inset(1.0), "#5a3a1026") }
  for signal in checked {
    start = area.point(0.14 + 0.26 * F64(Int(signal)), 0.84)
    dash = [start, start.plus(20.0, 0.0)]
    line(pen, dash, "#fffaf088", 5.5)
    line(pen, dash, color_of(signal), 2.5)
  }
}

table color_of(signal: Signal) -> Str {
  :large   => ink
  :small   => "#1f66a8"
  :organic => "#3f8226"
}

fn paint_symbol(pen: Pen, signal: Signal, center: Point, size: F64, color: Str) {
  match signal {
    :large => fill_area(pen, box(center.x, center.y, 0.0, 0.0).inset(-size), color)
    :small => polygon(
      pen,
      [center.plus(0.0, -size), center.plus(size, size), center.plus(-size, size)],
      color,
    )
    :organic => disc(pen, center, size, color)
  }
}
