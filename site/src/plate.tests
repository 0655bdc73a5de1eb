import test_tabs { BrowserTab, TestColor, becomes_true, css, wait }
import ./helpers { color_in, open_game }
import ./rules/excavation { Reading, Technique }
import ./rules/game { Move }
import ./rules/grid { Column, Row, Spot, Square }

with test_tabs

const bare_paper = TestColor { r: 255, g: 253, b: 248, a: 255 }

fn floor_at(column: Column, row: Row) -> Spot {
  Spot { square: Square { column, row }, layer: :villa }
}

fn dig_to(floor: Spot, technique: Technique) -> List<Move> {
  [:dig(Spot { ..floor, layer: :ruin }, :shovel), :dig(floor, technique)]
}

fn finish(moves: List<Move>) -> BrowserTab {
  tab = open_game(moves + List.filled(10, Move.end_season))
  wait(3s)
  tab
}

// The color of a square's floor, just behind its middle.
fn floor_color(tab: BrowserTab, column: Int, row: Int) -> TestColor {
  color_in(tab, "#villa", 404.0 + 64.0 * F64(column - row), 87.0 + 33.0 * F64(column + row))
}

test "the villa is in color, in sepia or blank, by how each floor was dug" {
  courtyard = floor_at(5, 3)
  digs =
    dig_to(courtyard, :sample) + dig_to(floor_at(3, 1), :trowel) + dig_to(floor_at(8, 5), :shovel)
  later: List<Move> = [
    :end_season,
    :end_season,
    :examine(Reading { spot: courtyard, trace: :pollen }),
  ]
  tab = finish(digs + later)
  expect floor_color(tab, 5, 3) == TestColor { r: 157, g: 186, b: 98, a: 255 }
  expect floor_color(tab, 3, 1) == TestColor { r: 230, g: 214, b: 182, a: 255 }
  expect floor_color(tab, 8, 5) == bare_paper
  expect floor_color(tab, 0, 5).b < 145
  expect tab.texts(css(".key li")) == [
    "6 squares in color, read by a laboratory",
    "2 squares in sepia, known from the trowel alone",
    "1 square blank, where the floor was shoveled",
    "45 squares still under the wheat",
  ]
}

test "the bath is drawn only if its paper was published" {
  is_published = each(false, true)
  papers: List<Move> = if is_published { [:publish(:baths)] } else { [] }
  tab = finish(dig_to(floor_at(6, 1), :trowel) + papers)
  expect (floor_color(tab, 6, 1) == TestColor { r: 230, g: 214, b: 182, a: 255 })
    == not is_published
}

test "the picture can be saved, and another field begun" {
  tab = finish([])
  tab.click("Save picture")
  expect becomes_true(10s, () => tab.downloads().size == 1)
  expect tab.downloads().map(file => file.name) == ["villa-1.png"]
  expect tab.downloads()[0].body[1..4] == "PNG".bytes
  for step in ["Dig another", "Discard them"] { tab.click(step) }
  expect tab.is_visible("Choose a square of the field.")
}

test "a sketched room's walls have lost their red" {
  tab = finish(dig_to(floor_at(3, 1), :trowel))
  dado = color_in(tab, "#villa", 564.0, 209.0)
  expect 10 < dado.r - dado.g < 20
}
