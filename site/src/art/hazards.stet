// The threats: the path of the one that's coming, the scars of those that came, and the fences.
import browser
import math { tau }
import ../rules/excavation { Excavation }
import ../rules/game { Game }
import ../rules/grid { Layer, Spot, Square }
import ../rules/threats { Threat }
import ./pen { Area, Pen, at, box, fill_area, frame, line, polygon, width_of, write }
import ./plan

const danger = "#a3161b"

// A square has a scar for each threat that took a layer from it. A scar runs from edge to edge,
// where a trench has a rim, and it's the same whatever was buried there.
pub fn paint_scars(pen: Pen, ground: Excavation, square: Square) {
  area = plan.area_of(square)
  for threat in Threat.all {
    if Layer.all.any(layer => ground.destroyed.get(Spot { square, layer }) == threat) {
      match threat {
        :plow => paint_furrows(pen, area)
        :gas_main => paint_pipe(pen, area)
        :bypass => paint_road(pen, area)
      }
    }
  }
}

// A level stripe across an area, `down` from its top.
fn stripe(area: Area, down: F64, height: F64) -> Area {
  box(area.x, area.y + down, area.width, height)
}

// The pale walls still show between the furrows, since the floors are still there.
fn paint_furrows(pen: Pen, area: Area) {
  fill_area(pen, area, "#6b4a2a26")
  for furrow in 0..5 {
    fill_area(pen, stripe(area, 10.0 + 20.0 * F64(furrow), 7.0), "#5e3d1fa8")
  }
}

fn paint_pipe(pen: Pen, area: Area) {
  fill_area(pen, area, "#a9b0b0")
  pipe = box(area.x + 38.0, area.y, 24.0, area.height)
  fill_area(pen, box(pipe.x - 2.0, pipe.y, 31.0, pipe.height), "#666d70")
  fill_area(pen, pipe, "#f2c200")
  fill_area(pen, box(pipe.x + 4.0, pipe.y, 4.0, pipe.height), "#ffe97a")
  for down in [12.0, 62.0] {
    fill_area(pen, box(pipe.x - 4.0, pipe.y + down, 32.0, 5.0), "#7d6400")
  }
}

fn paint_road(pen: Pen, area: Area) {
  fill_area(pen, area, "#45484e")
  for down in [4.0, 94.0] { fill_area(pen, stripe(area, down, 2.0), "#c9cbcd") }
  for across in [10.0, 60.0] {
    fill_area(pen, box(area.x + across, area.y + 48.0, 30.0, 4.0), "#ffffff")
  }
}

// The whole path is outlined, and a square is hatched if it stands to lose a layer.
pub fn paint_path(pen: Pen, game: Game) {
  path = game.coming_path()
  if path.is_empty() { return }
  for square in path {
    if not game.threatened_layers(square).is_empty() { paint_hatching(pen, plan.area_of(square)) }
  }

  frame(pen, plan.area_around(path), "#fffaf0", 8.0)
  frame(pen, plan.area_around(path), danger, 5.0)
}

fn paint_hatching(pen: Pen, area: Area) {
  fill_area(pen, area, "#d8202624")
  for step in 1..=3 {
    along = F64(step) / 3.0
    line(pen, [area.point(along, 0.0), area.point(0.0, along)], "#c8161b99", 3.0)
    if step < 3 {
      line(pen, [area.point(along, 1.0), area.point(1.0, along)], "#c8161b99", 3.0)
    }
  }
}

// The coming threat's name and year go at the end of its path, outside the squares, where they
// cover no card and no room's name.
pub fn paint_sign(pen: Pen, game: Game, size: F64) {
  threat = game.coming() else return
  path = plan.area_around(game.coming_path())
  (words, style) = ("The {threat.title}, {threat.strikes}", "bold {size}px")
  (width, height) = (width_of(pen, words, style) + size / 2.0, size + 6.0)
  right = F64(plan.width)

  // On a phone it's longer than the path is wide, and has to be kept inside the picture.
  pen.save()
  if path.width > path.height {
    x = min(path.x + path.width + height / 2.0, right - height / 2.0)
    pen.translate(x, max(path.center().y, width / 2.0))
    pen.rotate(tau / 4.0)
  } else {
    pen.translate(min(path.center().x, right - width / 2.0), path.y + path.height + height / 2.0)
  }

  fill_area(pen, box(-width / 2.0, -height / 2.0, width, height), danger)
  write(pen, words, at(0.0, 1.0), "#ffffff", style: style)
  pen.restore()
}

pub fn paint_fence(pen: Pen, square: Square) {
  rail = plan.area_of(square).inset(8.0)
  frame(pen, rail, "#24501c", 6.0)
  for step in 0..=5 {
    along = F64(step) / 5.0
    for foot in [
      rail.point(along, 0.0),
      rail.point(0.0, along),
      rail.point(1.0, along),
      rail.point(along, 1.0),
    ] {
      picket = [(-3.5, 6.0), (-3.5, -4.0), (0.0, -8.0), (3.5, -4.0), (3.5, 6.0), (-3.5, 6.0)].map(
        ((right, down)) => foot.plus(right, down)
      )
      polygon(pen, picket, "#ffffff")
      line(pen, picket, "#24501c", 1.2)
    }
  }
}
