// Draws solid things as they're seen from the southeast. Lengths are in squares: x runs east, y
// runs south and z runs up.
import browser
import ./pen { Pen, Point, at, line, oval, polygon }

// How far one square reaches on the canvas.
const across = 64.0
const down = 33.0
const up = 66.0

// A circle on the ground looks this much wider than a square's side.
const diagonal = 1.414

// A color is written as 0xRRGGBB.
pub type Color = Int

// A sketch has only shades of sepia. `rise` goes from 0 to 1 as the villa comes out of the ground.
pub data Brush { pen: Pen, origin: Point, is_sketch: Bool = false, rise: F64 = 1.0 }

pub fn Brush.point(self, x: F64, y: F64, z: F64) -> Point {
  @origin.plus((x - y) * across, (x + y) * down - z * up * @rise)
}

pub fn Brush.moved(self, x: F64, y: F64) -> Brush { Brush { ..self, origin: @point(x, y, 0.0) } }

pub fn Brush.lifted(self, z: F64) -> Brush { Brush { ..self, origin: @point(0.0, 0.0, z) } }

pub fn Brush.tone(self, color: Color, light: F64 = 1.0) -> Text {
  (red, green, blue) = (F64(color >> 16), F64((color >> 8) & 255), F64(color & 255))
  if not @is_sketch { return "rgb({red * light} {green * light} {blue * light})" }
  gray = 120.0 + (red + green + blue) / 6.0 * light
  "rgb({gray + 12.0} {gray - 4.0} {gray - 32.0})"
}

pub fn Brush.face(self, corners: [Point], color: Color, light: F64 = 1.0) {
  polygon(@pen, corners, @tone(color, light: light))
  @pen.close_path()
  @outline()
}

// Strokes the shape that was just filled.
fn Brush.outline(self) {
  pen = @pen
  pen.stroke_style = if @is_sketch { "#5c4733" } else { "#3a2c1e55" }
  pen.line_width = 0.6
  pen.stroke()
}

pub fn Brush.rectangle(self, width: F64, depth: F64) -> List<Point> {
  [@origin, @point(width, 0.0, 0.0), @point(width, depth, 0.0), @point(0.0, depth, 0.0)]
}

pub fn Brush.flat(self, width: F64, depth: F64, color: Color) {
  polygon(@pen, @rectangle(width, depth), @tone(color))
}

// An upright face, from the origin to x and y.
pub fn Brush.panel(self, x: F64, y: F64, height: F64, color: Color) {
  corners = [@origin, @point(x, y, 0.0), @point(x, y, height), @point(0.0, 0.0, height)]
  @face(corners, color, light: if x > y { 0.95 } else { 0.8 })
}

pub fn Brush.block(self, width: F64, depth: F64, height: F64, color: Color) {
  @moved(0.0, depth).panel(width, 0.0, height, color)
  @moved(width, 0.0).panel(0.0, depth, height, color)
  @face(@lifted(height).rectangle(width, depth), color)
}

pub fn Brush.pool(self, radius: F64, color: Color) {
  oval(@pen, @origin, radius * across * diagonal, radius * down * diagonal, @tone(color))
  @outline()
}

pub fn Brush.drum(self, radius: F64, height: F64, color: Color) {
  (half, top, side) =
    (radius * across * diagonal, @point(0.0, 0.0, height), @tone(color, light: 0.85))
  oval(@pen, @origin, half, radius * down * diagonal, side)
  @outline()
  polygon(
    @pen,
    [@origin.plus(-half, 0.0), top.plus(-half, 0.0), top.plus(half, 0.0), @origin.plus(half, 0.0)],
    side,
  )
  @outline()
  @lifted(height).pool(radius, color)
}

// `stretch` makes it taller than it's wide.
pub fn Brush.ball(self, radius: F64, color: Color, stretch: F64 = 1.0) {
  size = radius * up * @rise
  oval(@pen, @origin, size, size * stretch, @tone(color))
  @outline()
}

pub fn Brush.rod(self, x: F64, y: F64, z: F64, color: Color, width: F64 = 1.5) {
  line(@pen, [@origin, @point(x, y, z)], @tone(color), width)
}

// Lays a drawing that's 100 units across on the ground, centered on the origin.
pub fn Brush.lay(self, draw: fn(Pen)) {
  @pen.save()
  @pen.transform(across / 100.0, down / 100.0, -across / 100.0, down / 100.0, @origin.x, @origin.y)
  draw(@pen)
  @pen.restore()
}
