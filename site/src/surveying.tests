import test_tabs { BrowserTab, TestColor, css }
import ./helpers { accounts, choose, color_in, open_each_game, open_game }
import ./rules/helpers as rules { idle }

with test_tabs

test "a probe names the rooms around it, and says which layers hold large finds" {
  tab = open_each_game()
  choose(tab, "C3")
  expect tab.texts(css(".surveys b")) == ["Probe"]
  tab.click("Probe")
  expect tab.is_visible("C3 · Open field") and tab.is_disabled("Probe")
  expect accounts(tab) == ["£70", "9", "2"]
  choose(tab, "D3")
  expect tab.is_visible("D3 · Study")
  expect tab.texts(css(".signals li:first-child"))
    == ["no large finds", "large finds", "no large finds"]
  expect tab.count(css(".signals .unknown")) == 6
  choose(tab, "E3")
  expect tab.is_visible("E3 · Unexplored") and tab.count(css(".signals .unknown")) == 9
}

test "the field's card marks the strongbox in its middle band, until it's dug" {
  ink = TestColor { r: 58, g: 44, b: 30, a: 255 }
  tab = open_each_game()
  choose(tab, "D3")
  tab.click("Probe")
  expect [290.0, 304.0, 318.0].map(y => color_in(tab, "#works", 386.0, y) == ink)
    == [false, true, false]
  tab.click("Shovel")
  expect color_in(tab, "#works", 409.0, 325.0) == ink
  tab.click("Shovel")
  expect color_in(tab, "#works", 409.0, 325.0) != ink
}

test "later instruments see what a probe can't, and radar reaches two squares" {
  tab = open_game(idle(1926, 1996), has_threats: false)
  choose(tab, "B1")
  expect tab.texts(css(".surveys b")) == ["Probe", "Auger", "Magnetometer", "Radar"]
  tab.click("Radar")
  choose(tab, "D3")
  tab.click("Auger")
  expect tab.texts(css(".layer-ruin .signals li"))
    == ["no large finds", "small finds", "no rich earth"]
  expect tab.texts(css(".layer-villa .signals li")) == ["large finds", "small finds", "rich earth"]
}

test "a card's bands run from the top layer down" {
  tab = open_each_game()
  choose(tab, "E2")
  tab.click("Probe")
  expect [190.0, 204.0, 218.0].map(y => color_in(tab, "#works", 486.0, y).r < 100)
    == [true, true, false]
}

fn is_solid(tab: BrowserTab, x: F64, y: F64) -> Bool { color_in(tab, "#works", x, y).a > 200 }

test "a square where a survey found nothing has a thin dash for what it looked for, and no card" {
  tab = open_each_game()
  choose(tab, "B2")
  tab.click("Probe")
  expect [267.0, 274.0, 281.0].all(x => is_solid(tab, x, 234.0))
  expect not is_solid(tab, 274.0, 230.0) and not is_solid(tab, 274.0, 238.0)

  // Nothing has looked for small finds or rich earth.
  expect not is_solid(tab, 300.0, 234.0) and not is_solid(tab, 326.0, 234.0)
  expect not is_solid(tab, 286.0, 204.0)
}
