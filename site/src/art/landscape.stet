// The block of land that the reconstruction stands on.
import browser
import random { Rng }
import ../rules/grid { columns, rows }
import ./brush { Brush }
import ./buildings { Edges }
import ./pen { line, paper, polygon, write }
import ./figures { leaf, tree }

// The cut sides of the block show its three layers.
pub fn paint_sides(brush: Brush) {
  (width, depth) = (F64(columns), F64(rows))
  for layer, color in [0xb08d63, 0xa9603f, 0x5c4733] {
    band = brush.lifted(-0.13 * F64(layer + 1))
    band.moved(0.0, depth).panel(width, 0.0, 0.13, color)
    band.moved(width, 0.0).panel(0.0, depth, 0.13, color)
  }
}

pub fn paint_hedge(brush: Brush) {
  var rng = random.new(1)
  for step in 0..columns * 9 {
    root = brush.moved(F64(step) / 9.0, -0.04)
    root.lifted(0.05).ball(0.07 + rng.float() * 0.04, if rng.chance(0.5) { leaf } else { 0x679447 })
    if step is 3 | 22 | 27 | 55 | 72 | 77 { tree(root) }
  }
}

pub fn paint_wheat(brush: Brush, edit rng: Rng) {
  // The slight overlap hides the seams between squares.
  brush.flat(1.01, 1.01, 0xdcbd68)
  for _ in 0..44 {
    root = brush.moved(0.08 + rng.float() * 0.9, 0.08 + rng.float() * 0.9)
    root.rod(0.02, 0.0, 0.08, if rng.chance(0.5) { 0xc4a248 } else { 0xecd48c }, width: 1.1)
  }
}

pub fn paint_crop_marks(brush: Brush, edges: Edges) {
  pale = 0xf8eec8
  if edges.north != :same_room { brush.flat(1.0, 0.07, pale) }
  if edges.west != :same_room { brush.flat(0.07, 1.0, pale) }
  if edges.south != :same_room { brush.moved(0.0, 0.93).flat(1.0, 0.07, pale) }
  if edges.east != :same_room { brush.moved(0.93, 0.0).flat(0.07, 1.0, pale) }
}

pub fn paint_track(brush: Brush) {
  brush.moved(0.3, 0.0).flat(0.4, 1.01, 0xeadfc2)
  for rut in [0.39, 0.58] { brush.moved(rut, 0.0).flat(0.03, 1.01, 0xcdbd96) }
}

pub fn paint_blank(brush: Brush, note: Str) {
  corners = brush.rectangle(1.0, 1.0)
  polygon(brush.pen, corners, paper)
  brush.pen.set_line_dash([3.0, 4.0])
  line(brush.pen, corners + [brush.origin], "#b9ab8f", 0.8)
  brush.pen.set_line_dash(List<F64>())
  write(brush.pen, note, brush.point(0.5, 0.5, 0.0), "#8c7d63", style: "italic 12px")
}
