// The diggers' camp by the lane: the store with its jars, and the heap of all that wasn't kept.
import ../rules/game { Game }
import ./pen { Pen, at, box, disc, fill_area, line, oval, polygon, write }

const ground_line = 708.0

// The dig gets a new van in each decade.
const van_colors: List<Text> = [
  "#2b2b2b", "#4a2c2a", "#56603a", "#3f6b5c", "#6fa3b8", "#dd8a2e", "#b5341c", "#2f5d9e", "#c4c8cc",
  "#fafafa",
]

pub fn paint(pen: Pen, game: Game) {
  jars = game.ground.samples().size
  for x in [50.0, 104.0] { paint_tent(pen, x) }
  paint_shelf(pen, jars, game.season.shelves)
  paint_van(pen, 590.0, van_colors[Int(game.season)])
  paint_spoil_heap(pen, game.ground.cuts.size - jars)
}

fn paint_tent(pen: Pen, x: F64) {
  (foot, peak) = (at(x, ground_line), at(x, ground_line - 36.0))
  oval(pen, foot.plus(7.0, 0.0), 27.0, 4.0, "#1e120833")
  polygon(pen, [foot.plus(-24.0, 0.0), peak, foot.plus(24.0, 0.0)], "#f7f0df")
  polygon(pen, [foot.plus(8.0, 0.0), peak, foot.plus(24.0, 0.0)], "#d6c9a8")
  polygon(pen, [foot.plus(-9.0, 0.0), peak.plus(-1.0, 14.0), foot.plus(2.0, 0.0)], "#5c4733")
}

fn paint_shelf(pen: Pen, jars: Int, shelves: Int) {
  (left, right, top) = (160.0, 166.0 + 15.0 * F64(shelves), ground_line - 8.0)
  line(
    pen,
    [at(left, ground_line), at(left, top), at(right, top), at(right, ground_line)],
    "#5c4026",
    3.0,
  )
  for jar in 0..jars {
    x = left + 5.0 + 15.0 * F64(jar)
    fill_area(pen, box(x, top - 17.0, 11.0, 15.5), "#e3f0ea")
    fill_area(pen, box(x + 1.5, top - 12.0, 8.0, 9.0), "#6f5236")
    fill_area(pen, box(x + 1.5, top - 20.0, 8.0, 3.0), "#b5341c")
  }
}

fn paint_van(pen: Pen, x: F64, color: Str) {
  rear = at(x, 724.0)
  outline = [(0.0, 0.0), (0.0, -28.0), (42.0, -28.0), (48.0, -15.0), (62.0, -13.0), (62.0, 0.0)]
  polygon(pen, outline.map(((right, down)) => rear.plus(right, down)), color)
  fill_area(pen, box(x + 28.0, rear.y - 24.0, 12.0, 9.0), "#cfe3e8")
  for axle in [13.0, 49.0] {
    disc(pen, rear.plus(axle, 0.0), 7.0, "#231c16")
    disc(pen, rear.plus(axle, 0.0), 3.0, "#d6c9a8")
  }
}

fn paint_spoil_heap(pen: Pen, layers: Int) {
  if layers == 0 { return }
  size = F64(layers).sqrt()
  foot = at(830.0, ground_line + 4.0)
  outline = [(-1.0, 0.0), (-0.6, 0.5), (-0.3, 0.9), (0.0, 1.0), (0.3, 0.8), (0.6, 0.55), (1.0, 0.0)]
  points = outline.map(
    ((across, up)) => foot.plus(across * (34.0 + size * 10.0), -up * (16.0 + size * 3.4))
  )
  polygon(pen, points, "#836342")
  polygon(pen, points[3..] + [foot.plus(14.0, 0.0)], "#6f5236")
  write(pen, "spoil", foot.plus(0.0, -9.0), "#f7f0df", style: "italic 14px")
}
