// What can be read and reached on a phone. It's 390 × 800, unless a test says otherwise.
import test_tabs { BrowserTab, css }
import ./helpers {
  accounts, begin_field, choose, dig, enter_field, go_on_to, open_each_game, open_game, turn_to,
}
import ./rules/game { Move }
import ./rules/helpers as rules { dig_to, idle, spot_at }
import ./rules/players { follow_the_surveys }

with test_tabs

// How many rows of pixels have ink in them, in a part of the field that's given in pixels.
fn ink_height(tab: BrowserTab, left: Int, top: Int, width: Int, height: Int) -> Int {
  rows = List.filled_by(height, row => F64(top + row) + 0.5)
  columns = List.filled_by(width, column => F64(left + column) + 0.5)
  rows.count(y => columns.any(x => {
    color = tab.color_at(css("#overlay"), x, y)
    color.a > 200 and color.r < 130
  }))
}

test "room names and grid labels are at least 10 pixels high" {
  set_time_limit(240s)
  tab = open_game(has_threats: false)
  dig(tab, "D3", "Shovel")
  choose(tab, "I6")
  tab.resize(390, 800)

  // These are the letter I, the number 1 and the word "Study".
  expect 10 <= ink_height(tab, 331, 0, 4, 18) <= 14
  expect 10 <= ink_height(tab, 7, 28, 6, 18) <= 14
  expect 10 <= ink_height(tab, 134, 89, 28, 16) <= 14
}

// They're in the window, and not under the accounts, which stay at its top.
fn expect_field_and_buttons_in_view(tab: BrowserTab, also: [Text] = []) {
  bar = tab.bounding_box(css(".accounts"))
  targets: List<Text> = [css(".field"), "Shovel", "Trowel", "Trowel and sample"]
  for target in targets + also {
    box = tab.bounding_box(target)
    expect bar.y + bar.height <= box.y and box.y + box.height <= 800.0
  }
}

test "the whole field and the dig buttons are in view together, whichever layer is on top" {
  set_time_limit(120s)
  tab = open_each_game()
  tab.resize(390, 800)
  choose(tab, "E2")
  expect_field_and_buttons_in_view(tab)
  panels: List<List<Text>> = [
    ["E2 villa layer", "The ruin layer gave:", "Fallen wall painting"],
    ["E2 farm layer", "The villa layer gave:", "Mosaic floor"],
  ]
  for panel in panels {
    tab.click("Shovel")
    expect_field_and_buttons_in_view(tab)
    expect tab.texts(css(".dig-panel :is(h3, p, .found li)")) == panel
  }

  tab.click("Shovel")
  expect accounts(tab) == ["£65", "7", "2"] and not tab.is_visible("Shovel")
  expect tab.texts(css(".dig-panel")) == ["The farm layer gave nothing."]
}

test "choosing a square brings back a field that was partly scrolled away" {
  set_time_limit(120s)
  tab = open_each_game()
  tab.resize(390, 800)
  if each(true, false) { choose(tab, "E6") }
  tab.scroll_by(css(".legend"), 0.0, 250.0)
  expect tab.bounding_box(css(".field")).y < 0.0
  choose(tab, "E6")
  expect_field_and_buttons_in_view(tab)
}

test "the arrow keys leave the field and the dig buttons in view together" {
  set_time_limit(120s)
  tab = open_game()
  tab.resize(390, 800)
  tab.focus(css(".field"))
  tab.scroll_by(css(".legend"), 0.0, each(0.0, 250.0))
  for key in List.filled(4, "down") + List.filled(5, "up") {
    tab.press(key)
    expect_field_and_buttons_in_view(tab)
  }
}

test "they're in view under a message, and with a note about a jar" {
  set_time_limit(120s)
  tab = open_game(dig_to("F3", :ruin, technique: :sample) + idle(1926, 2006), has_threats: false)
  tab.resize(390, 800)
  tab.set_storage_full(true)
  tab.click("Buy 2 weeks for £130")
  choose(tab, "G4")
  expect tab.is_visible(css("[role=alert]")) and tab.is_visible(css(".dig-panel .stored"))
  expect_field_and_buttons_in_view(tab)
}

test "a double tap digs one layer" {
  tab = open_each_game()
  tab.resize(390, 800)
  choose(tab, "C1")
  tab.double_click(each("Shovel", "Trowel and sample"))
  expect tab.count(css(".record")) == 1
}

test "Protect is in view with them, even under a message and with a note about a jar" {
  set_time_limit(120s)
  jar = spot_at("F3", :villa)
  tab = open_game(idle(1926, 1956) + [Move.dig(jar, :sample)] + idle(1956, 1986))
  tab.resize(390, 800)
  if each(false, true) {
    tab.set_storage_full(true)
    tab.click("Buy 2 weeks for £90")
  }

  choose(tab, "G3")
  expect tab.is_visible(css(".dig-panel .stored"))
  expect tab.texts(css(".dig-panel p")) == [
    "Threatened by the bypass in 1996: the villa and farm layers.",
    "The ruin layer was destroyed by the plow in 1946.",
  ]
  expect_field_and_buttons_in_view(tab, also: ["Protect"])
  tab.click("Shovel")
  expect_field_and_buttons_in_view(tab, also: ["Protect"])
}

test "the box for a field's number fits, even with its longest reason" {
  set_time_limit(120s)
  tab = open_game(idle(1926, 1956))
  tab.resize(390, 800)
  enter_field(tab, "1")
  expect tab.is_visible(css("dialog .message"))
    and not tab.overflows_horizontally(css("html, dialog"))
  for box in tab.bounding_boxes(css("dialog, dialog :is(input, .message, button)")) {
    expect 0.0 <= box.x and box.x + box.width <= 390.0
    expect 0.0 <= box.y and box.y + box.height <= 800.0
  }
}

test "the field, the dig buttons and Protect are in view together on a chosen field" {
  set_time_limit(120s)
  tab = open_game()
  tab.resize(390, 800)
  begin_field(tab, 140)
  go_on_to(tab, 1936)
  choose(tab, "E1")
  expect_field_and_buttons_in_view(tab, also: ["Protect"])
}

test "a double tap protects a square, and does nothing else" {
  tab = open_game(idle(1926, 1936))
  tab.resize(390, 800)
  choose(tab, "F2")
  tab.double_click("Protect")
  expect accounts(tab) == ["£62", "10", "4"] and tab.count(css(".message")) == 0
}

test "the column letters are clear of the hedge" {
  set_time_limit(240s)
  tab = open_game(has_threats: false)
  tab.resize(390, 800)

  // The letters' ink begins 5 pixels down. Wheat is redder than it's green, and a hedge isn't.
  expect ink_height(tab, 31, 0, 12, 5) == 0
  for column in 0..9 {
    for right in [-5.0, 0.0, 5.0] {
      color = tab.color_at(css("#wheat"), 37.0 * F64(column + 1) + right, 4.5)
      expect color.r > color.g
    }
  }
}

test "every screen fits a phone" {
  set_time_limit(120s)
  has_threats = each(false, true)
  moves = follow_the_surveys(1, has_threats: has_threats).moves
  tab = open_game(moves[..moves.size - 1], has_threats: has_threats)
  tab.resize(360, 740)
  choose(tab, "I1")
  expect tab.is_visible("I1 · Open field")
  for leaf in ["Trench", "Store", "Papers", "Finds"] {
    turn_to(tab, leaf)
    expect not tab.overflows_horizontally(css("html, .leaf"))
  }

  for step in ["See the villa", "End the season"] { tab.click(step) }
  expect tab.is_visible(css(".plate")) and not tab.overflows_horizontally(css("html"))
}
