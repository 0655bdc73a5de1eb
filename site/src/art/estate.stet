// Work on the estate. Each scene is drawn from the northwest corner of its square.
import ./brush { Brush }
import ./figures {
  beast, bush, cypress, flame, gold, laid_table, marble, person, pot, smoke, stone, tree, wood,
}

const grape = 0x6b3a8e

pub fn grain_bins(brush: Brush) {
  for x in [0.12, 0.54] {
    brush.moved(x, 0.12).block(0.34, 0.32, 0.13, wood)
    brush.moved(x + 0.17, 0.28).lifted(0.16).ball(0.19, gold, stretch: 0.6)
  }
}

pub fn quartermaster(brush: Brush) {
  for x in [0.2, 0.32, 0.44] { pot(brush.moved(x, 0.7), 0xe6d6b6) }
  person(brush.moved(0.7, 0.7), 0xc22f22, height: 0.33)
  brush.moved(0.76, 0.64).rod(0.0, 0.0, 0.46, 0x55585c, width: 1.0)
}

pub fn oxen(brush: Brush) {
  brush.moved(0.14, 0.1).block(0.7, 0.1, 0.09, gold)
  beast(brush.moved(0.3, 0.45), 0.11, 0x9a5a30, 0x6e3c1e)
  beast(brush.moved(0.7, 0.4), 0.11, 0x5a4034, 0x3a2a22)
}

pub fn sheep(brush: Brush) {
  for (x, y) in [(0.22, 0.76), (0.5, 0.62), (0.72, 0.74)] {
    beast(brush.moved(x, y), 0.07, 0xffffff, 0x55504a)
  }
}

pub fn smith(brush: Brush) {
  brush.moved(0.12, 0.12).block(0.28, 0.24, 0.14, 0xa9603f)
  flame(brush.moved(0.26, 0.24).lifted(0.14))
  smoke(brush.moved(0.26, 0.24).lifted(0.22))
  person(brush.moved(0.66, 0.3), 0x6e3c1e)
  brush.moved(0.66, 0.5).drum(0.05, 0.07, wood)
  brush.moved(0.58, 0.46).lifted(0.07).block(0.16, 0.08, 0.04, 0x55585c)
}

pub fn false_coins(brush: Brush) { laid_table(brush.moved(0.14, 0.62), 0xf09a4a) }

pub fn well(brush: Brush) {
  tree(brush.moved(0.16, 0.4))
  middle = brush.moved(0.56, 0.42)
  middle.drum(0.15, 0.12, stone)
  middle.lifted(0.12).pool(0.11, 0x2f4858)
  for side in [-0.1, 0.1] {
    middle.moved(side, -side).lifted(0.1).rod(0.0, 0.0, 0.26, wood, width: 2.2)
  }

  middle.moved(-0.1, 0.1).lifted(0.36).rod(0.2, -0.2, 0.0, wood, width: 2.2)
  middle.lifted(0.14).rod(0.0, 0.0, 0.22, 0xe6d6b6, width: 0.8)
}

pub fn child(brush: Brush) {
  for x in [0.2, 0.4] { bush(brush.moved(x, 0.84), 0xe23a2e) }
  person(brush.moved(0.7, 0.82), 0x3d7ea6, height: 0.2)
}

pub fn vines(brush: Brush) {
  for y in [0.2, 0.62] {
    for x in [0.14, 0.32, 0.5, 0.68, 0.86] {
      brush.moved(x, y).rod(0.0, 0.0, 0.14, wood)
      bush(brush.moved(x, y).lifted(0.1), grape)
    }
  }
}

pub fn wine_vat(brush: Brush) {
  middle = brush.moved(0.78, 0.82)
  middle.drum(0.15, 0.12, wood)
  middle.lifted(0.12).pool(0.125, grape)
  person(middle.lifted(0.1), marble)
}

pub fn tomb(brush: Brush) {
  cypress(brush.moved(0.82, 0.16))
  cypress(brush.moved(0.14, 0.7))
  brush.moved(0.24, 0.24).block(0.42, 0.42, 0.06, stone)
  brush.moved(0.3, 0.3).lifted(0.06).block(0.3, 0.3, 0.26, marble)
  brush.moved(0.39, 0.6).lifted(0.06).panel(0.12, 0.0, 0.18, 0x55504a)
  eaves = brush.moved(0.26, 0.26).lifted(0.32).rectangle(0.38, 0.38)
  peak = brush.point(0.45, 0.45, 0.6)
  brush.face([eaves[1], eaves[2], peak], stone, light: 0.8)
  brush.face([eaves[2], eaves[3], peak], stone)
}

pub fn lady(brush: Brush) {
  person(brush.moved(0.56, 0.88), 0x7a3a72, height: 0.33, skin: 0xb9835a)
}
