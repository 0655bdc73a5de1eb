import test_tabs { BrowserTab }
import ./helpers { color_in, open_game }

with test_tabs

fn paleness(tab: BrowserTab, x: F64, y: F64) -> Int {
  List.filled_by(8, step => color_in(tab, "#wheat", x + F64(step) * 5.0, y).b).sum() / 8
}

test "the wheat is pale over the dining room's north wall, and not inside it or beside it" {
  tab = open_game()
  expect paleness(tab, 380.0, 154.0) > 105
  expect paleness(tab, 380.0, 200.0) < 85
  expect paleness(tab, 280.0, 154.0) < 85
}
