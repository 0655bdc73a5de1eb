// The standing crop. It ripens early over buried walls, and stays green over pits and ditches.
import browser
import random { Rng }
import ../rules/grid
import ../rules/site { Site }
import ./pen { Area, Pen, Point, at, box, disc, fill_area, frame, line }
import ./plan

pub const lane_top = 668.0

// From the greenest wheat to the palest.
const shades: List<Text> = [
  "#7f8a38", "#94933a", "#a8983b", "#b99d3e", "#c7a443", "#d2ae4d", "#dbba5d", "#e4c876",
  "#edd997", "#f6e9bb", "#fdf6dc",
]

// On a phone the column letters fill the top margin, so the hedge stands back to clear them, and
// style.css carries it on above the picture.
pub fn paint(pen: Pen, site: Site, seed: Int, is_narrow: Bool) {
  var rng = random.new(seed)
  fill_area(pen, box(0.0, 0.0, F64(plan.width), lane_top), "#b8963c")
  paint_stalks(pen, site, edit rng)
  paint_poppies(pen, edit rng)
  paint_lane(pen, edit rng)
  paint_hedge(pen, if is_narrow { -15.0 } else { 0.0 }, edit rng)
  paint_pegs(pen)
}

// Stalks of one shade are stroked together, since there are tens of thousands of them.
fn paint_stalks(pen: Pen, site: Site, edit rng: Rng) {
  walls = site.plots
    .filter(plot => plot.room.is_indoors)
    .map(plot => plan.area_around(plot.squares).inset(4.0))
  hollows =
    site.plots.filter(plot => not plot.room.is_indoors).map(plot => plan.area_around(plot.squares))
  var stalks = List.filled(shades.size, List<Point>())
  for row in 0..134 {
    for column in 0..250 {
      root = at(F64(column) * 4.0 + rng.float() * 3.0, F64(row) * 5.0 + rng.float() * 4.0)
      ripeness = swell(root) + parching(root, walls) - damp(root, hollows) + rng.float() * 2.2
      stalks[ripeness.to_int_clamped(0, shades.size - 1)].push(root)
    }
  }

  pen.line_width = 2
  for shade, roots in stalks {
    pen.stroke_style = shades[shade]
    pen.begin_path()
    for root in roots {
      pen.move_to(root.x, root.y + 3.0)
      pen.line_to(root.x + 1.5 + (root.x / 90.0 + root.y / 60.0).sin() * 1.5, root.y - 3.0)
    }

    pen.stroke()
  }
}

// The slow changes of color that the wind and the soil make across any field.
fn swell(point: Point) -> F64 {
  3.6
    + 0.5 * (point.x / 130.0 + (point.y / 70.0).sin()).sin()
    + 0.35 * (point.y / 37.0 + point.x / 210.0).sin()
}

fn parching(point: Point, walls: [Area]) -> F64 {
  var nearest = 10.0
  for wall in walls { nearest = min(nearest, distance_outside(point, wall).abs()) }

  min(4.2, (10.0 - nearest) * 0.8)
}

fn damp(point: Point, hollows: [Area]) -> F64 {
  hollows.sum(hollow => {
    middle = hollow.center()
    distance = ((point.x - middle.x) / hollow.width).hypot((point.y - middle.y) / hollow.height)
    (2.6 - distance * 5.2).clamp(0.0, 1.7)
  })
}

// This is negative inside the area.
fn distance_outside(point: Point, area: Area) -> F64 {
  middle = area.center()
  max((point.x - middle.x).abs() - area.width / 2.0, (point.y - middle.y).abs() - area.height / 2.0)
}

fn paint_poppies(pen: Pen, edit rng: Rng) {
  for patch in [at(14.0, 640.0), at(982.0, 90.0), at(978.0, 560.0), at(10.0, 250.0)] {
    for _ in 0..22 {
      disc(pen, patch.plus(rng.normal() * 10.0, rng.normal() * 24.0), 2.0, "#c8402a")
    }
  }
}

fn paint_lane(pen: Pen, edit rng: Rng) {
  verge = box(0.0, lane_top, F64(plan.width), F64(plan.height) - lane_top)
  fill_area(pen, verge, "#879550")
  for _ in 0..700 {
    tuft = verge.point(rng.float(), rng.float())
    line(
      pen,
      [tuft, tuft.plus(1.0, -4.0)],
      if rng.chance(0.5) { "#73853f" } else { "#9fa960" },
      1.6,
    )
  }

  for y in [722.0, 733.0] {
    line(pen, [at(0.0, y), at(verge.width, y - 3.0)], "#d6c59a", 6.0)
  }
}

fn paint_hedge(pen: Pen, top: F64, edit rng: Rng) {
  for (color, size) in [("#3a2c1e33", 17.0), ("#44602f", 13.0), ("#5d7a3a", 8.0)] {
    for step in 0..72 {
      disc(
        pen,
        at(F64(step) * 14.0 + rng.float() * 8.0, top + rng.float() * 5.0),
        size + rng.float() * 5.0,
        color,
      )
    }
  }
}

fn paint_pegs(pen: Pen) {
  for square in grid.all_squares() { frame(pen, plan.area_of(square), "#4a351422", 1.0) }
}
