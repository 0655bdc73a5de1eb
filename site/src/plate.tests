import test_tabs { BrowserTab, TestColor, becomes_true, css, wait }
import ./helpers { color_in, idle, open_game }
import ./rules/excavation { Reading, Technique }
import ./rules/game { Move }
import ./rules/grid { Column, Row, Spot, Square }
import ./rules/surveys { Survey }

with test_tabs

const bare_paper = TestColor { r: 255, g: 253, b: 248, a: 255 }

fn floor_at(column: Column, row: Row) -> Spot {
  Spot { square: Square { column, row }, layer: :villa }
}

fn dig_to(floor: Spot, technique: Technique) -> List<Move> {
  [:dig(Spot { ..floor, layer: :ruin }, :shovel), :dig(floor, technique)]
}

fn finish(moves: List<Move>) -> BrowserTab {
  tab = open_game(moves + List.filled(10, Move.end_season))
  wait(3s)
  tab
}

// The color of a square's floor, just behind its middle.
fn floor_color(tab: BrowserTab, column: Int, row: Int) -> TestColor {
  color_in(tab, "#villa", 404.0 + 64.0 * F64(column - row), 87.0 + 33.0 * F64(column + row))
}

test "the villa is in color, in sepia or blank, by how each floor was dug" {
  courtyard = floor_at(5, 3)
  digs =
    dig_to(courtyard, :sample) + dig_to(floor_at(3, 1), :trowel) + dig_to(floor_at(8, 5), :shovel)
  later: List<Move> = [
    :end_season,
    :end_season,
    :examine(Reading { spot: courtyard, trace: :pollen }),
  ]
  tab = finish(digs + later)
  expect floor_color(tab, 5, 3) == TestColor { r: 157, g: 186, b: 98, a: 255 }
  expect floor_color(tab, 3, 1) == TestColor { r: 230, g: 214, b: 182, a: 255 }
  expect floor_color(tab, 8, 5) == bare_paper
  expect floor_color(tab, 0, 5).b < 145
  expect tab.texts(css(".key li")) == [
    "6 squares in color, read by a laboratory",
    "2 squares in sepia, known from the trowel alone",
    "1 square blank, where the floor was shoveled",
    "45 squares still under the wheat",
  ]
}

test "the bath is drawn only if its paper was published" {
  is_published = each(false, true)
  papers: List<Move> = if is_published { [:publish(:baths)] } else { [] }
  tab = finish(dig_to(floor_at(6, 1), :trowel) + papers)
  expect (floor_color(tab, 6, 1) == TestColor { r: 230, g: 214, b: 182, a: 255 })
    == not is_published
}

test "the picture can be saved, and another field begun" {
  tab = finish([])
  tab.click("Save picture")
  expect becomes_true(10s, () => tab.downloads().size == 1)
  expect tab.downloads().map(file => file.name) == ["villa-1.png"]
  expect tab.downloads()[0].body[1..4] == "PNG".bytes
  for step in ["Dig another", "Discard them"] { tab.click(step) }
  expect tab.is_visible("Choose a square of the field.")
}

test "a sketched room's walls have lost their red" {
  tab = finish(dig_to(floor_at(3, 1), :trowel))
  dado = color_in(tab, "#villa", 564.0, 209.0)
  expect 10 < dado.r - dado.g < 20
}

const blank =
  "blank, where the floor was shoveled, or destroyed with none of its room's floor troweled"

// Whether anything is written in the middle of a blank square.
fn has_note(tab: BrowserTab, column: Int, row: Int) -> Bool {
  (x, y) = (404.0 + 64.0 * F64(column - row), 99.0 + 33.0 * F64(column + row))
  List
    .filled_by(12, step => color_in(tab, "#villa", x - 12.0 + 2.0 * F64(step), y))
    .any(color => color != bare_paper)
}

test "a floor that a threat took is blank, and is named only if its room was recognized" {
  set_time_limit(120s)
  is_surveyed = each(false, true)
  probe = Move.survey(Survey { instrument: :probe, center: Square { column: 4, row: 1 } })
  surveys: List<Move> = if is_surveyed { [probe] } else { [] }
  tab = open_game(surveys + idle(1926, 2026), has_threats: true)
  wait(3s)
  expect floor_color(tab, 4, 1) == bare_paper and has_note(tab, 4, 1) == is_surveyed
  expect tab.texts(css(".key li"))[2..]
    == ["15 squares {blank}", "39 squares in wheat, where no floor was dug"]
}

test "one troweled square draws its room, though the bypass took the rest" {
  set_time_limit(120s)
  floor = floor_at(3, 1)
  moves: List<Move> = [
    :survey(Survey { instrument: :probe, center: Square { column: 4, row: 1 } }),
    :dig(Spot { ..floor, layer: :ruin }, :trowel),
    :dig(floor, :trowel),
  ]
  tab = open_game(moves + idle(1926, 2026), has_threats: true)
  wait(3s)
  sepia = TestColor { r: 230, g: 214, b: 182, a: 255 }
  expect floor_color(tab, 3, 1) == sepia and floor_color(tab, 4, 1) == sepia
  expect tab.texts(css(".key li"))[1..3]
    == ["2 squares in sepia, known from the trowel alone", "13 squares {blank}"]
}
