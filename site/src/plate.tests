import test_tabs { BrowserTab, TestColor, becomes_true, css, wait }
import ./helpers { color_in, open_game }
import ./rules/excavation { Reading }
import ./rules/game { Move }
import ./rules/helpers as rules { dig_to, idle, spot_at, square_named, survey_at }

with test_tabs

const bare_paper = TestColor { r: 255, g: 253, b: 248, a: 255 }

// The moves end in the season of this year.
fn finish(moves: List<Move>, year: Int = 1926) -> BrowserTab {
  tab = open_game(moves + idle(year, 2026), has_threats: false)
  wait(3s)
  tab
}

// Where the middle of a square's floor is, in the picture of the villa.
fn middle_of_floor(label: Str) -> (F64, F64) {
  square = square_named(label)
  (column, row) = (F64(square.column), F64(square.row))
  (404.0 + 64.0 * (column - row), 99.0 + 33.0 * (column + row))
}

// The color of a square's floor, just behind its middle.
fn floor_color(tab: BrowserTab, label: Str) -> TestColor {
  (x, y) = middle_of_floor(label)
  color_in(tab, "#villa", x, y - 12.0)
}

test "the villa is in color, in sepia or blank, by how each floor was dug" {
  digs = dig_to("F4", :villa, technique: :sample)
    + dig_to("D2", :villa, technique: :trowel)
    + dig_to("I6", :villa)
  pollen = Move.examine(Reading { spot: spot_at("F4", :villa), trace: :pollen })
  tab = finish(digs + idle(1926, 1946) + [pollen], year: 1946)
  expect floor_color(tab, "F4") == TestColor { r: 157, g: 186, b: 98, a: 255 }
  expect floor_color(tab, "D2") == TestColor { r: 230, g: 214, b: 182, a: 255 }
  expect floor_color(tab, "I6") == bare_paper
  expect floor_color(tab, "A6").b < 145
  expect tab.texts(css(".key li")) == [
    "6 squares in color, read by a laboratory",
    "2 squares in sepia, known from the trowel alone",
    "1 square blank, where the floor was shoveled",
    "45 squares still under the wheat",
  ]
}

test "the bath is drawn only if its paper was published" {
  is_published = each(false, true)
  papers: List<Move> = if is_published { [:publish(:baths)] } else { [] }
  tab = finish(dig_to("G2", :villa, technique: :trowel) + papers)
  expect (floor_color(tab, "G2") == TestColor { r: 230, g: 214, b: 182, a: 255 })
    == not is_published
}

test "the picture can be saved, and another field begun" {
  tab = finish([])
  tab.click("Save picture")
  expect becomes_true(10s, () => tab.downloads().size == 1)
  expect tab.downloads().map(file => file.name) == ["villa-1.png"]
  expect tab.downloads()[0].body[1..4] == "PNG".bytes
  for step in ["Dig another", "Discard them"] { tab.click(step) }
  expect tab.is_visible("Choose a square of the field.")
}

test "a sketched room's walls have lost their red" {
  tab = finish(dig_to("D2", :villa, technique: :trowel))
  dado = color_in(tab, "#villa", 564.0, 209.0)
  expect 10 < dado.r - dado.g < 20
}

const blank =
  "blank, where the floor was shoveled, or destroyed with none of its room's floor troweled"

// Whether anything is written in the middle of a blank square.
fn has_note(tab: BrowserTab, label: Str) -> Bool {
  (x, y) = middle_of_floor(label)
  List
    .filled_by(12, step => color_in(tab, "#villa", x - 12.0 + 2.0 * F64(step), y))
    .any(color => color != bare_paper)
}

test "a floor that a threat took is blank, and is named only if its room was recognized" {
  set_time_limit(120s)
  is_surveyed = each(false, true)
  surveys: List<Move> = if is_surveyed { [survey_at("E2", :probe)] } else { [] }
  tab = open_game(surveys + idle(1926, 2026))
  wait(3s)
  expect floor_color(tab, "E2") == bare_paper and has_note(tab, "E2") == is_surveyed
  expect tab.texts(css(".key li"))[2..]
    == ["15 squares {blank}", "39 squares in wheat, where no floor was dug"]
}

test "one troweled square draws its room, though the bypass took the rest" {
  set_time_limit(120s)
  moves: List<Move> = [
    survey_at("E2", :probe),
    :dig(spot_at("D2", :ruin), :trowel),
    :dig(spot_at("D2", :villa), :trowel),
  ]
  tab = open_game(moves + idle(1926, 2026))
  wait(3s)
  sepia = TestColor { r: 230, g: 214, b: 182, a: 255 }
  expect floor_color(tab, "D2") == sepia and floor_color(tab, "E2") == sepia
  expect tab.texts(css(".key li"))[1..3]
    == ["2 squares in sepia, known from the trowel alone", "13 squares {blank}"]
}
