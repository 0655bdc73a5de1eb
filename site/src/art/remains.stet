// The large finds, as they lie in a pit. Each is drawn around the origin, to about 32 units out.
import browser
import ../rules/clues { Clue }
import ./pen { Pen, Point, around, at, box, disc, fill_area, frame, line, oval, polygon, write }

const stone = "#e2d9c3"
const shade = "#6b5b47"
const brick = "#cf7648"
const soot = "#2e241d"
const middle = Point { x: 0.0, y: 0.0 }

pub fn paint(pen: Pen, clue: Clue) {
  match clue {
    :mosaic => paint_mosaic(pen)
    :hypocaust => paint_pillars(pen)
    :plaster => paint_shards(pen, ["#b5341c", "#e9c46a", "#3d7ea6", stone])
    :scorched_tiles => paint_shards(pen, [brick, soot, "#8c4526"])
    :fountain => paint_rings(pen, [shade, "#fffaf0", "#b9c6c2", "#b9c6c2", "#fffaf0"], 28.0)
    :shaft => paint_rings(pen, [shade, stone, stone, shade, soot, "#000000"], 27.0)
    :oven => paint_rings(pen, [shade, brick, "#e59a62", soot, soot], 24.0)
    :quern => paint_rings(pen, ["#a39d8f", "#c4beb0", "#c4beb0", soot], 17.0)
    :ring_ditch => for post in 0..14 { disc(pen, around(post, 14, 32.0), 4.5, "#1e1510") }
    :raised_floor => paint_ribs(pen, 5)
    :stalls => paint_ribs(pen, 3)
    :altar => paint_slab(pen, "DEAE", stone, 44.0, 30.0)
    :tombstone => paint_slab(pen, "D · M", stone, 42.0, 56.0)
    :coffin => paint_slab(pen, "× × ×", "#9aa3a8", 66.0, 26.0)
    :anvil => paint_slab(pen, "", "#55585c", 32.0, 22.0)
    :press => {
      paint_slab(pen, "", stone, 54.0, 54.0)
      paint_rings(pen, [shade, stone, stone, stone, stone, stone], 21.0)
    }
    :strongbox => {
      paint_slab(pen, "", "#4d3421", 42.0, 32.0)
      for coin in 0..16 {
        disc(pen, around(coin * 3, 8, F64(coin) * 0.8), 2.8, "#e8ecef")
      }
    }
    :paw_print => {
      paint_slab(pen, "", brick, 36.0, 44.0)
      oval(pen, at(0.0, 5.0), 6.0, 5.0, "#7a3b1e")
      for toe in 0..4 {
        disc(pen, around(15 + toe * 2, 24, 10.0).plus(0.0, 3.0), 2.4, "#7a3b1e")
      }
    }
    :torso => polygon(
      pen,
      [
        at(-12.0, -20.0), at(12.0, -22.0), at(6.0, -2.0), at(13.0, 25.0), at(-11.0, 25.0),
        at(-6.0, -2.0),
      ],
      stone,
    )
    :head => {
      for curl in 7..=14 { disc(pen, around(curl, 14, 12.0), 5.0, "#c4b89c") }
      oval(pen, middle, 11.0, 14.0, stone)
      for x in [-4.5, 4.5] { oval(pen, at(x, -1.0), 2.4, 1.2, shade) }
    }
    // Small finds and traces can't be seen from the air.
    else => {}
  }
}

pub fn paint_mosaic(pen: Pen) {
  floor = box(-32.0, -32.0, 64.0, 64.0)
  fill_area(pen, floor, "#f4ead2")
  frame(pen, floor.inset(1.0), "#2f4858", 2.0)
  pen.save()
  pen.line_cap = :butt
  pen.set_line_dash([4.0, 2.0])
  frame(pen, floor.inset(5.5), "#b5341c", 3.5)
  pen.restore()
  disc(pen, middle, 21.0, "#2f4858")
  for petal in 0..8 {
    color = if petal % 2 == 0 { "#e9b44c" } else { "#f4ead2" }
    polygon(
      pen,
      [
        middle,
        around(petal * 2 - 1, 16, 11.0),
        around(petal, 8, 20.0),
        around(petal * 2 + 1, 16, 11.0),
      ],
      color,
    )
  }

  disc(pen, middle, 5.0, "#b5341c")
}

fn paint_pillars(pen: Pen) {
  fill_area(pen, box(-32.0, -32.0, 64.0, 64.0), soot)
  for x in [-28.0, -12.0, 4.0, 20.0] {
    for y in [-28.0, -12.0, 4.0, 20.0] { fill_area(pen, box(x, y, 9.0, 9.0), brick) }
  }
}

fn paint_shards(pen: Pen, colors: [Str]) {
  for shard in 0..15 {
    center = around(shard * 5, 13, 5.0 + F64(shard) * 1.4)
    corners = [0, 2, 5, 7].map(turn => around(turn + shard, 10, 7.5).plus(center.x, center.y))
    polygon(pen, corners, colors[shard % colors.size])
  }
}

fn paint_rings(pen: Pen, colors: [Str], radius: F64) {
  for step, color in colors {
    disc(pen, middle, radius * F64(colors.size - step) / F64(colors.size), color)
  }
}

fn paint_ribs(pen: Pen, count: Int) {
  for rib in 0..count {
    x = -24.0 + 48.0 * F64(rib) / F64(count - 1)
    line(pen, [at(x + 2.0, -24.0), at(x + 2.0, 27.0)], shade, 6.0)
    line(pen, [at(x, -26.0), at(x, 25.0)], stone, 6.0)
  }
}

fn paint_slab(pen: Pen, inscription: Str, color: Str, width: F64, height: F64) {
  fill_area(pen, box(3.0 - width / 2.0, 3.0 - height / 2.0, width, height), "#1e120866")
  fill_area(pen, box(-width / 2.0, -height / 2.0, width, height), color)
  write(pen, inscription, middle, shade, style: "bold 12px")
}
