import random
import test_tabs { BrowserTab, css }
import ./helpers { choose, color_in, middle_of, open_each_game, open_game }
import ./rules/helpers as rules { idle }

with test_tabs

fn paleness(tab: BrowserTab, x: F64, y: F64) -> Int {
  List.filled_by(8, step => color_in(tab, "#wheat", x + F64(step) * 5.0, y).b).sum() / 8
}

test "the wheat is pale over the dining room's north wall, and not inside it or beside it" {
  tab = open_each_game()
  expect paleness(tab, 380.0, 154.0) > 105
  expect paleness(tab, 380.0, 200.0) < 85
  expect paleness(tab, 280.0, 154.0) < 85
}

test "a sample goes on the camp's shelf, and any other layer on the spoil heap" {
  is_kept = each(true, false)
  tab = open_each_game()
  choose(tab, "D3")
  tab.click(if is_kept { "Trowel and sample" } else { "Trowel" })
  expect (color_in(tab, "#works", 170.0, 692.0).a == 255) == is_kept
  expect color_in(tab, "#works", 185.0, 692.0).a == 0
  expect (color_in(tab, "#works", 805.0, 708.0).a == 255) == not is_kept
}

test "pointing at a survey outlines the squares that it would cover" {
  tab = open_each_game()
  choose(tab, "D3")
  tab.hover("Probe")
  expect [200.0, 300.0, 500.0, 600.0].map(x => color_in(tab, "#overlay", x, 400.0).a > 0)
    == [false, true, true, false]
  tab.hover("Shovel")
  expect color_in(tab, "#overlay", 300.0, 400.0).a == 0
}

// Presses a key on the field, and returns the square that's then chosen, such as "E3".
fn press_arrow(tab: BrowserTab, key: Str) -> Text {
  tab.press(key)
  tab.texts(css(".field [aria-live]")).join("").first_bytes(2)
}

// The square is in the window, and clear of the funds, which show until the century ends.
fn expect_in_view(tab: BrowserTab, label: Str, window_height: Int) {
  field = tab.bounding_box(css("#wheat"))
  scale = field.width / 1000.0
  (x, y) = middle_of(label)
  square = test_tabs.BoundingBox {
    x: field.x + (x - 50.0) * scale,
    y: field.y + (y - 50.0) * scale,
    width: 100.0 * scale,
    height: 100.0 * scale,
  }

  expect 0.0 <= square.y and square.y + square.height <= F64(window_height)
  if tab.is_visible(css(".accounts")) {
    expect not tab.bounding_box(css(".accounts")).overlaps(square)
  }
}

test "a short window follows the arrow keys down the field and up again" {
  set_time_limit(120s)
  (width, height) = each((683, 400), (800, 390))
  tab = open_game()
  tab.resize(width, height)
  tab.focus(css(".field"))
  for index, label in ["E3", "E4", "E5", "E6", "E5", "E4", "E3", "E2", "E1"] {
    expect press_arrow(tab, if index < 4 { "down" } else { "up" }) == label
    expect_in_view(tab, label, height)
  }
}

test "in any window, however it's scrolled, the square that a key chooses is in view" {
  set_time_limit(300s)
  var rng = random.new(1)
  is_looking_back = each(false, true)
  tab = open_game(idle(1926, if is_looking_back { 2026 } else { 1936 }))
  if is_looking_back { tab.click("See the dug field") }
  for width in [273, 320, 455, 683, 900, 901, 1366] {
    height = 180 + rng.below(250)
    tab.resize(width, height)
    tab.focus(css(".field"))
    for _ in 0..3 {
      tab.scroll_by(css("body"), 0.0, F64(rng.below(1200) - 600))
      key = ["up", "down", "up", "down", "left", "right"][rng.below(6)]
      for _ in 0..=rng.below(5) { expect_in_view(tab, press_arrow(tab, key), height) }
    }
  }
}

test "the arrow keys choose a square, and stop at the hedge" {
  tab = open_each_game()
  for key in ["up", "left", "up", "up", "up"] { tab.press_in(css(".field"), key) }
  expect tab.is_visible("D1 · Unexplored")
}
