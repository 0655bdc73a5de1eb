// In field 1, D3 is in the study. It has coins in its ruin, over a strongbox and a ring.
import test_tabs { TestColor, css }
import ./helpers {
  accounts, choose, color_in, dig, found, go_on_to, open_each_game, open_game, records,
}
import ./rules/helpers as rules { idle }

with test_tabs

test "digging charges what the button says, and lists what the technique found" {
  tab = open_each_game()
  choose(tab, "D3")
  expect tab.is_visible("D3 · Unexplored")
  expect tab.texts(css(".techniques .cost")) == ["£5, 1 week", "£15, 2 weeks", "£20, 2 weeks"]
  tab.click("Shovel")
  tab.click("Trowel and sample")
  expect tab.is_visible("D3 · Study")
  expect accounts(tab) == ["£55", "7", "1"]
  expect records(tab) == ["Shoveled in 1926. Nothing was found.", "Sampled in 1926."]
  expect found(tab) == ["Strongbox of silver", "Seal ring marked SENICA"]
}

test "a square that's dug out offers no more digging, even after a reload" {
  tab = open_each_game()
  dig(tab, "D3", "Shovel", layers: 3)
  tab.reload()
  choose(tab, "D3")
  expect tab.count(css(".record")) == 3 and not tab.is_visible("Shovel")
  expect accounts(tab) == ["£65", "7", "2"]
}

test "a double click digs one layer" {
  tab = open_each_game()
  choose(tab, "C1")
  tab.double_click(each("Trowel", "Trowel and sample"))
  expect tab.count(css(".record")) == 1
}

test "a button that can't be used says why" {
  tab = open_each_game()
  dig(tab, "D3", "Trowel and sample", layers: 2)
  expect tab.is_disabled("Trowel and sample") and tab.is_visible("The store has no free shelf.")
}

test "a pit is drawn in the square that was dug, and darkens as it deepens" {
  tab = open_each_game()
  choose(tab, "C1")
  expect color_in(tab, "#works", 300.0, 100.0).a == 0
  tab.click("Shovel")
  shallow = color_in(tab, "#works", 300.0, 100.0)
  expect shallow.a == 255 and color_in(tab, "#works", 100.0, 300.0).a == 0
  for _ in 0..2 { tab.click("Shovel") }
  expect color_in(tab, "#works", 300.0, 100.0).r < shallow.r - 40
}

test "the mosaic shows in its pit, and is gone once the layer below it has been dug" {
  petal = TestColor { r: 233, g: 180, b: 76, a: 255 }
  tab = open_each_game()
  choose(tab, "E2")
  for shows_mosaic in [false, true, false] {
    tab.click("Shovel")
    expect (color_in(tab, "#works", 511.0, 200.0) == petal) == shows_mosaic
  }
}

test "only a pit that was dug with care is pegged out" {
  technique = each("Shovel", "Trowel")
  tab = open_each_game()
  choose(tab, "C1")
  tab.click(technique)
  expect (color_in(tab, "#works", 253.0, 53.0).r > 170) == (technique == "Trowel")
}

test "once there's a freezer, the trench says that an older jar missed it" {
  tab = open_game(idle(1926, 1996), has_threats: false)
  dig(tab, "F3", "Trowel and sample")
  go_on_to(tab, 2006)
  choose(tab, "G4")
  expect tab.texts(css(".stored")) == ["You have a jar of this layer, from F3. It wasn't frozen."]
}
