// On field 1 the plow takes rows 2 to 4, the gas main columns C and D, and the bypass rows 2 and 3.
import test_tabs { BrowserTab, TestColor }
import ../helpers { choose, color_in, dig, go_on_to, hear, middle_of, open_game }
import ../rules/diary { Diary }
import ../rules/game { Move }
import ../rules/helpers as rules { dig_to, idle, square_named, survey_at }

with test_tabs

const red = TestColor { r: 163, g: 22, b: 27, a: 255 }
const pipe = TestColor { r: 242, g: 194, b: 0, a: 255 }
const road = TestColor { r: 69, g: 72, b: 78, a: 255 }
const picket = TestColor { r: 255, g: 255, b: 255, a: 255 }

// The color of the works, at a distance from the middle of a square.
fn near(tab: BrowserTab, label: Str, right: F64, down: F64) -> TestColor {
  (x, y) = middle_of(label)
  color_in(tab, "#works", x + right, y + down)
}

fn has_sign(tab: BrowserTab, x: F64, y: F64) -> Bool { color_in(tab, "#overlay", x, y).a == 255 }

test "a path is drawn, with its sign, only from its announcement until its strike" {
  set_time_limit(120s)
  tab = open_game()
  for (year, is_plow_coming) in [(1926, false), (1936, true), (1946, true), (1956, false)] {
    if year > 1926 { go_on_to(tab, year) }
    expect (near(tab, "H2", 0.0, -50.0) == red) == is_plow_coming
    expect (near(tab, "H4", 0.0, 50.0) == red) == is_plow_coming
    expect has_sign(tab, 963.0, 300.0) == is_plow_coming
    expect near(tab, "H1", 0.0, 0.0).a == 0 and near(tab, "H5", 0.0, 0.0).a == 0

    is_gas_coming = year == 1956
    expect (near(tab, "C6", -50.0, 0.0) == red) == is_gas_coming
    expect (near(tab, "D6", 0.0, 0.0).a > 0) == is_gas_coming
    expect has_sign(tab, 350.0, 663.0) == is_gas_coming
  }
}

test "a sign by the field's edge stays inside a phone's picture" {
  set_time_limit(120s)

  // On field 6, the gas main takes columns H and I.
  tab = open_game(has_threats: false)
  hear(tab, Diary { field: 6, moves: idle(1926, 1956), has_threats: true })
  tab.resize(each(390, 360), 800)

  // Its lettering ends before the picture does.
  for y in 656..=686 by 3 { expect color_in(tab, "#overlay", 996.0, F64(y)) == red }
  expect has_sign(tab, 720.0, 670.0)
}

test "a fence takes the place of the hatching, and the cards are drawn over both" {
  ink = TestColor { r: 58, g: 44, b: 30, a: 255 }
  tab = open_game([survey_at("E2", :probe)] + idle(1926, 1936))
  expect near(tab, "F2", -14.0, -10.0) == ink
  choose(tab, "A2")
  expect near(tab, "A2", 0.0, 0.0).a > 0 and near(tab, "A2", -42.0, 8.0) != picket
  tab.click("Protect")
  expect near(tab, "A2", 0.0, 0.0).a == 0 and near(tab, "A2", -42.0, 8.0) == picket
}

test "each threat leaves its own scar, also when looking back, and a fenced square has none" {
  set_time_limit(120s)
  fence = Move.protect(square_named("F2"))
  tab = open_game(idle(1926, 1936) + [fence] + idle(1936, 2026))
  tab.click("See the dug field")
  (furrow, ridge) = (near(tab, "H4", 0.0, 3.0), near(tab, "H4", 0.0, -7.0))
  expect furrow.a > 150 and 0 < ridge.a < 80
  expect near(tab, "C6", 4.0, 0.0) == pipe and near(tab, "C3", 4.0, 20.0) == road

  // The mosaic was in E2, and its scar is like any other.
  expect near(tab, "E2", 11.0, 20.0) == road
  expect near(tab, "F2", 0.0, 3.0).a == 0 and near(tab, "F2", -42.0, 8.0) == picket
}

test "a square shows whichever went deeper, its trench or its scar" {
  set_time_limit(120s)
  tab = open_game(dig_to("C6", :ruin) + idle(1926, 1976))
  expect near(tab, "C6", 4.0, 0.0) == pipe
  dig(tab, "C6", "Shovel")
  expect near(tab, "C6", 4.0, 0.0).r < 120
}

test "a plowed square's card loses the ruin's band, and the square keeps its dash" {
  tab = open_game([survey_at("E2", :probe)] + idle(1926, 1956))
  expect [-10.0, 4.0, 18.0].map(down => near(tab, "E2", -14.0, down).a == 255)
    == [false, true, true]
  expect near(tab, "E2", -14.0, 4.0).r < 100 and near(tab, "E2", -26.0, 34.0).a == 255
}
