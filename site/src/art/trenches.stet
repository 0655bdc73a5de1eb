// The pits, each of which shows the layer that was last dug in it.
import browser
import random { Rng }
import ../rules/excavation { Excavation }
import ../rules/grid { Layer, Spot, Square }
import ../rules/site { Plot }
import ./pen { Area, Pen, box, disc, fill_area, frame, oval }
import ./plan
import ./remains

table earth(layer: Layer) -> Str {
  :ruin  => "#a5825a"
  :villa => "#a9603f"
  :farm  => "#5c4733"
}

pub fn paint(pen: Pen, ground: Excavation, square: Square) {
  layer = Layer.all.last_where(layer => not ground.is_left(Spot { square, layer })) else return
  spot = Spot { square, layer }

  // A threat that went deeper than the pit has left only its scar.
  cut = ground.cuts.get(spot) else return
  is_hurried = cut.technique == :shovel
  pit = plan.area_of(square).inset(3.0)
  var rng = random.stream(square.column, square.row)

  pen.save()
  pen.begin_path()
  pen.rect(pit.x, pit.y, pit.width, pit.height)
  pen.clip()
  paint_earth(pen, pit, layer, edit rng)
  if layer != :farm and ground.site.plot_at(square) is some(plot) { paint_footings(pen, plot) }
  paint_shadow(pen, pit, layer)
  pen.translate(pit.center().x, pit.center().y)
  for find in ground.finds {
    if find.spot == spot { remains.paint(pen, find.clue) }
  }

  pen.restore()

  if is_hurried { paint_clods(pen, pit, edit rng) } else { paint_string(pen, pit) }
}

fn paint_earth(pen: Pen, pit: Area, layer: Layer, edit rng: Rng) {
  fill_area(pen, pit, earth(layer))
  for _ in 0..40 {
    color = if rng.chance(0.5) { "#ffffff1c" } else { "#0000001c" }
    oval(pen, pit.point(rng.float(), rng.float()), 1.0 + rng.float() * 3.0, 1.4, color)
  }
}

fn paint_footings(pen: Pen, plot: Plot) {
  if not plot.room.is_indoors { return }
  wall = plan.area_around(plot.squares).inset(10.0)
  frame(pen, wall, "#6b5b47", 13.0)
  pen.save()
  pen.line_cap = :butt
  pen.set_line_dash([11.0, 1.5, 7.0, 1.5, 14.0, 1.5])
  frame(pen, wall.inset(-3.0), "#ddd2b8", 5.0)
  frame(pen, wall.inset(3.0), "#cbbfa3", 5.0)
  pen.restore()
}

// The deeper the pit, the longer the shadow of its northwest edge.
fn paint_shadow(pen: Pen, pit: Area, layer: Layer) {
  depth = 5.0 + 4.0 * F64(Int(layer))
  fill_area(pen, box(pit.x, pit.y, pit.width, depth), "#1e120855")
  fill_area(pen, box(pit.x, pit.y + depth, depth * 0.7, pit.height), "#1e120855")
}

fn paint_clods(pen: Pen, pit: Area, edit rng: Rng) {
  for step in 0..14 {
    along = F64(step) / 13.0
    for edge in [
      pit.point(along, 0.0),
      pit.point(along, 1.0),
      pit.point(0.0, along),
      pit.point(1.0, along),
    ] {
      color = if rng.chance(0.5) { "#6f5236" } else { "#836342" }
      disc(pen, edge.plus(rng.normal(), rng.normal()), 2.5 + rng.float() * 3.0, color)
    }
  }
}

fn paint_string(pen: Pen, pit: Area) {
  frame(pen, pit, "#fffaf0", 1.4)
  for corner in [
    pit.point(0.0, 0.0), pit.point(1.0, 0.0), pit.point(0.0, 1.0), pit.point(1.0, 1.0),
  ] {
    disc(pen, corner, 2.6, "#b5341c")
  }
}
