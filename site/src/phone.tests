// What can be read and reached on a phone of 390 × 800.
import test_tabs { BrowserTab, css }
import ./helpers { choose, open_game }

with test_tabs

// How many rows of pixels have ink in them, in a part of the field that's given in pixels.
fn ink_height(tab: BrowserTab, left: Int, top: Int, width: Int, height: Int) -> Int {
  rows = List.filled_by(height, row => F64(top + row) + 0.5)
  columns = List.filled_by(width, column => F64(left + column) + 0.5)
  rows.count(y => columns.any(x => {
    color = tab.color_at(css("#cursor"), x, y)
    color.a > 200 and color.r < 130
  }))
}

test "room names and grid labels are at least 10 pixels high" {
  set_time_limit(240s)
  tab = open_game()
  choose(tab, "D3")
  tab.click("Shovel")
  choose(tab, "I6")
  tab.resize(390, 800)

  // These are the letter I, the number 1 and the word "Study".
  expect 10 <= ink_height(tab, 331, 0, 4, 18) <= 14
  expect 10 <= ink_height(tab, 7, 28, 6, 18) <= 14
  expect 10 <= ink_height(tab, 134, 89, 28, 16) <= 14
}
