import test_tabs { BrowserTab }
import ./helpers { choose, color_in, open_game }

with test_tabs

fn paleness(tab: BrowserTab, x: F64, y: F64) -> Int {
  List.filled_by(8, step => color_in(tab, "#wheat", x + F64(step) * 5.0, y).b).sum() / 8
}

test "the wheat is pale over the dining room's north wall, and not inside it or beside it" {
  tab = open_game()
  expect paleness(tab, 380.0, 154.0) > 105
  expect paleness(tab, 380.0, 200.0) < 85
  expect paleness(tab, 280.0, 154.0) < 85
}

test "a sample goes on the camp's shelf, and any other layer on the spoil heap" {
  is_kept = each(true, false)
  tab = open_game()
  choose(tab, "D3")
  tab.click(if is_kept { "Trowel and sample" } else { "Trowel" })
  expect (color_in(tab, "#works", 170.0, 692.0).a == 255) == is_kept
  expect color_in(tab, "#works", 185.0, 692.0).a == 0
  expect (color_in(tab, "#works", 805.0, 708.0).a == 255) == not is_kept
}

test "pointing at a survey outlines the squares that it would cover" {
  tab = open_game()
  choose(tab, "D3")
  tab.hover("Probe")
  expect [200.0, 300.0, 500.0, 600.0].map(x => color_in(tab, "#cursor", x, 400.0).a > 0)
    == [false, true, true, false]
  tab.hover("Shovel")
  expect color_in(tab, "#cursor", 300.0, 400.0).a == 0
}
