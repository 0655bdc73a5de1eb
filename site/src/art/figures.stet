// People, animals and furniture. Each stands at the brush's origin.
import ./brush { Brush, Color }

pub const wood = 0x8a5e38
pub const marble = 0xfaf6ea
pub const stone = 0xcfc7b4
pub const water = 0x62b4c9
pub const leaf = 0x4f7d3a
pub const gold = 0xecc252

pub fn person(brush: Brush, robe: Color, height: F64 = 0.3, skin: Color = 0xe3b087) {
  hem = brush.lifted(height * 0.14)
  shoulders = brush.lifted(height * 0.78)
  for side in [-0.014, 0.014] { brush.moved(side, -side).rod(0.0, 0.0, height * 0.2, skin) }
  for side in [-0.022, 0.022] {
    shoulders.moved(side, -side).rod(side, -side, -height * 0.3, skin)
  }

  brush.face(
    [
      hem.origin.plus(-4.6, 0.0), hem.origin.plus(4.6, 0.0), shoulders.origin.plus(3.0, 0.0),
      shoulders.origin.plus(-3.0, 0.0),
    ],
    robe,
  )
  head(brush.lifted(height * 0.9), skin: skin)
}

pub fn head(brush: Brush, skin: Color = 0xe3b087) {
  brush.lifted(0.014).ball(0.044, if skin == marble { marble } else { 0x4a3120 })
  brush.ball(0.036, skin)
}

pub fn beast(brush: Brush, size: F64, coat: Color, face: Color) {
  for leg in [-0.55, -0.3, 0.3, 0.55] {
    brush.moved(leg * size, -leg * size).rod(0.0, 0.0, size, face, width: size * 22.0)
  }

  brush.lifted(size * 1.3).ball(size * 1.5, coat, stretch: 0.55)
  brush.moved(size * 0.8, -size * 0.8).lifted(size * 1.7).ball(size * 0.58, face, stretch: 0.8)
}

pub fn tree(brush: Brush) {
  brush.rod(0.0, 0.0, 0.3, wood, width: 3.5)
  brush.moved(-0.08, 0.08).lifted(0.36).ball(0.15, leaf)
  brush.moved(0.08, -0.08).lifted(0.38).ball(0.16, 0x456f34)
  brush.lifted(0.5).ball(0.18, 0x679447)
}

pub fn cypress(brush: Brush) { brush.lifted(0.3).ball(0.075, 0x3c6340, stretch: 4.0) }

pub fn bush(brush: Brush, bloom: Color) {
  brush.lifted(0.07).ball(0.08, leaf)
  for (side, height) in [(-0.022, 0.06), (0.0, 0.11), (0.022, 0.05)] {
    brush.moved(side, -side).lifted(height).ball(0.023, bloom)
  }
}

pub fn flame(brush: Brush) {
  brush.lifted(0.04).ball(0.032, 0xe8692c, stretch: 1.7)
  brush.lifted(0.025).ball(0.016, 0xffe07a, stretch: 1.6)
}

pub fn smoke(brush: Brush) {
  for puff in [1.0, 2.0, 3.0] {
    brush.moved(puff * 0.02, -puff * 0.02).lifted(puff * 0.1).ball(0.02 + puff * 0.015, 0xf0ece4)
  }
}

pub fn pot(brush: Brush, color: Color) {
  brush.lifted(0.07).ball(0.052, color, stretch: 1.45)
  brush.lifted(0.13).drum(0.016, 0.035, color)
}

// A table, with three things of one color on it.
pub fn laid_table(brush: Brush, color: Color) {
  brush.block(0.3, 0.15, 0.11, wood)
  for x in [0.06, 0.15, 0.24] {
    brush.moved(x, 0.07).lifted(0.125).ball(0.028, color, stretch: 0.7)
  }
}
