// Shapes that every drawing uses.
import browser
import math { tau }

pub type Pen = CanvasRenderingContext2D

pub data Point { x: F64, y: F64 }
pub data Area { x: F64, y: F64, width: F64, height: F64 }

// A canvas has this many pixels for each unit of its drawing, to stay sharp on a dense screen.
pub const density = 2

pub const ink = "#3a2c1e"
pub const paper = "#fffdf8"

const typeface = "'Iowan Old Style', 'Palatino Linotype', Georgia, 'Liberation Serif', serif"

pub fn at(x: F64, y: F64) -> Point { Point { x, y } }

// One of `count` points that are evenly spaced on a circle around the origin.
pub fn around(step: Int, count: Int, radius: F64) -> Point {
  angle = tau * F64(step) / F64(count)
  at(angle.cos() * radius, angle.sin() * radius)
}

pub fn Point.plus(self, right: F64, down: F64) -> Point { at(@x + right, @y + down) }

pub fn Area.center(self) -> Point { @point(0.5, 0.5) }

// The point that's these fractions of the way across and down.
pub fn Area.point(self, across: F64, down: F64) -> Point {
  at(@x + @width * across, @y + @height * down)
}

pub fn Area.inset(self, margin: F64) -> Area {
  box(@x + margin, @y + margin, @width - 2.0 * margin, @height - 2.0 * margin)
}

pub fn box(x: F64, y: F64, width: F64, height: F64) -> Area { Area { x, y, width, height } }

// Wipes the canvas, and returns a pen that works in the drawing's units.
pub fn fresh_pen(canvas: HTMLCanvasElement) -> Pen? {
  pen = try canvas.get_context("2d")
  pen.set_transform(density, 0, 0, density, 0, 0)
  pen.clear_rect(0, 0, canvas.width, canvas.height)
  pen.line_cap = :round
  pen.line_join = :round
  pen
}

pub fn fill_area(pen: Pen, area: Area, color: Str) {
  pen.fill_style = color
  pen.fill_rect(area.x, area.y, area.width, area.height)
}

pub fn frame(pen: Pen, area: Area, color: Str, width: F64) {
  pen.stroke_style = color
  pen.line_width = width
  pen.stroke_rect(area.x, area.y, area.width, area.height)
}

pub fn oval(pen: Pen, center: Point, across: F64, down: F64, color: Str) {
  pen.fill_style = color
  pen.begin_path()
  pen.ellipse(center.x, center.y, across, down, 0, 0, tau)
  pen.fill()
}

pub fn disc(pen: Pen, center: Point, radius: F64, color: Str) {
  oval(pen, center, radius, radius, color)
}

pub fn line(pen: Pen, points: [Point], color: Str, width: F64) {
  trace_path(pen, points)
  pen.stroke_style = color
  pen.line_width = width
  pen.stroke()
}

pub fn polygon(pen: Pen, points: [Point], color: Str) {
  trace_path(pen, points)
  pen.fill_style = color
  pen.fill()
}

fn trace_path(pen: Pen, points: [Point]) {
  pen.begin_path()
  for point in points { pen.line_to(point.x, point.y) }
}

pub fn write(pen: Pen, text: Str, center: Point, color: Str, style: Str = "bold 17px") {
  pen.font = "{style} {typeface}"
  pen.text_align = :center
  pen.text_baseline = :middle
  pen.fill_style = color
  pen.fill_text(text, center.x, center.y)
}

pub fn width_of(pen: Pen, text: Str, style: Str) -> F64 {
  pen.font = "{style} {typeface}"
  pen.measure_text(text).width
}

// Words on a slip of paper that lies along the top of an area, and are squeezed to fit its width.
pub fn tag(pen: Pen, text: Str, area: Area, size: F64) {
  pen.font = "italic {size}px {typeface}"
  width = min(pen.measure_text(text).width + 12.0, area.width)
  center = area.point(0.5, 0.0).plus(0.0, 12.0)
  slip = box(center.x - width / 2.0, center.y - size / 2.0 - 2.0, width, size + 4.0)
  fill_area(pen, slip, "#fffaf0ee")
  frame(pen, slip, "#3a2c1e66", 0.8)
  pen.text_align = :center
  pen.text_baseline = :middle
  pen.fill_style = ink
  pen.fill_text(text, center.x, center.y + 1.0, width - 6.0)
}
