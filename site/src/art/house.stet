// Life in the house. Each scene is drawn from the northwest corner of its square.
import browser
import ./brush { Brush }
import ./figures {
  beast, bush, flame, gold, head, laid_table, leaf, marble, person, pot, smoke, stone, water,
}
import ./remains

pub fn mosaic(brush: Brush) {
  brush.moved(0.5, 0.5).lay(pen => {
    pen.scale(1.3, 1.3)
    pen.global_alpha = brush.rise * (if brush.is_sketch { 0.3 } else { 1.0 })
    remains.paint_mosaic(pen)
  })
}

pub fn diners(brush: Brush) {
  brush.moved(0.3, 0.08).block(0.5, 0.16, 0.1, 0x7a3a72)
  brush.moved(0.08, 0.3).block(0.16, 0.5, 0.1, 0x7a3a72)
  person(brush.moved(0.6, 0.2).lifted(0.05), marble, height: 0.25)
  person(brush.moved(0.2, 0.6).lifted(0.05), 0x3d7ea6, height: 0.25)
  brush.moved(0.42, 0.42).drum(0.09, 0.1, marble)
  brush.moved(0.42, 0.42).lifted(0.13).ball(0.03, water)
}

pub fn strongbox(brush: Brush) {
  brush.moved(0.14, 0.12).block(0.26, 0.17, 0.13, 0x5a3a22)
  for x in [0.2, 0.27, 0.34] {
    brush.moved(x, 0.2).lifted(0.14).ball(0.035, 0xe8ecef, stretch: 0.7)
  }
}

pub fn painter(brush: Brush) {
  brush.moved(0.1, 0.45).lifted(0.06).panel(0.0, 0.4, 0.3, 0x2f7fd0)
  brush.moved(0.1, 0.65).lifted(0.22).ball(0.05, gold)
  person(brush.moved(0.36, 0.7), 0xe6dcc6)
  pot(brush.moved(0.3, 0.86), 0x2f7fd0)
}

pub fn owner(brush: Brush) {
  person(brush.moved(0.62, 0.28), 0x2e8570, height: 0.34, skin: 0xb9835a)
  laid_table(brush.moved(0.5, 0.4), marble)
}

pub fn statue(brush: Brush) {
  brush.moved(0.36, 0.1).block(0.2, 0.18, 0.13, stone)
  person(brush.moved(0.46, 0.19).lifted(0.13), marble, height: 0.38, skin: marble)
}

pub fn altar(brush: Brush) {
  brush.moved(0.4, 0.45).block(0.17, 0.17, 0.16, marble)
  flame(brush.moved(0.485, 0.535).lifted(0.16))
}

pub fn garlands(brush: Brush) {
  for x in [0.22, 0.5] { bush(brush.moved(x, 0.72), 0xfff6cf) }
  person(brush.moved(0.78, 0.5), gold)
}

pub fn oven(brush: Brush) {
  middle = brush.moved(0.5, 0.26)
  middle.drum(0.16, 0.07, stone)
  middle.lifted(0.15).ball(0.18, 0xd9895a, stretch: 0.85)
  middle.moved(0.07, 0.07).lifted(0.15).ball(0.07, 0x2e241d)
  flame(middle.moved(0.07, 0.07).lifted(0.1))
  smoke(middle.lifted(0.27))
}

pub fn cook(brush: Brush) {
  person(brush.moved(0.42, 0.52), marble)
  laid_table(brush.moved(0.32, 0.62), 0x6b3a6e)
  for y in [0.36, 0.5, 0.64] { pot(brush.moved(0.8, y), 0xcf6a3e) }
}

pub fn bath(brush: Brush) {
  brush.moved(0.14, 0.12).block(0.7, 0.48, 0.06, marble)
  brush.moved(0.2, 0.18).lifted(0.06).flat(0.58, 0.36, water)
  smoke(brush.moved(0.68, 0.26))
}

pub fn bathers(brush: Brush) {
  for (x, y) in [(0.32, 0.38), (0.55, 0.4)] {
    brush.moved(x, y).lifted(0.06).pool(0.06, 0xb5e2ec)
    head(brush.moved(x, y).lifted(0.1))
  }
}

pub fn gamblers(brush: Brush) {
  person(brush.moved(0.42, 0.74), 0xb5341c, height: 0.25)
  brush.moved(0.6, 0.74).drum(0.06, 0.08, 0x8a5e38)
  person(brush.moved(0.8, 0.72), 0x3d7ea6, height: 0.25)
}

pub fn rose_bed(brush: Brush) {
  brush.moved(0.0, 0.72).flat(1.0, 0.16, 0xeadfc2)
  brush.moved(0.18, 0.18).block(0.66, 0.05, 0.06, leaf)
  for (x, color) in [(0.27, 0xe8607f), (0.51, 0xfbd3dc), (0.75, 0xd23c55)] {
    bush(brush.moved(x, 0.34), color)
  }
}

pub fn fountain(brush: Brush) {
  middle = brush.moved(0.5, 0.76)
  middle.drum(0.22, 0.07, marble)
  middle.lifted(0.07).pool(0.18, water)
  middle.lifted(0.07).drum(0.025, 0.14, marble)
  middle.lifted(0.21).pool(0.08, marble)
  for side in [-0.035, 0.0, 0.035] {
    middle.lifted(0.22).rod(side, -side, 0.15 - side.abs(), water)
  }
}

pub fn dog(brush: Brush) { beast(brush.moved(0.4, 0.82), 0.055, 0xb9773a, 0x7a4a22) }
