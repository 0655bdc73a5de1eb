import test_tabs { BrowserTab, css }
import ./helpers { accounts, choose, dig, open_each_game, open_game, refusal_on }
import ./rules/helpers as rules { idle }

with test_tabs

fn advice(tab: BrowserTab) -> Text { tab.texts(css(".advice p")).join("") }

test "following the advice leads to a first grant" {
  tab = open_each_game()
  expect advice(tab) == "Choose a square among the pale walls, and probe around it."
  choose(tab, "E2")
  tab.click("Probe")
  expect advice(tab) == "Dig down to a ■ to find something worth publishing."
  for step in ["Shovel", "Trowel", "Publish for £130"] { tab.click(step) }
  expect advice(tab)
    == "A shovel pays today. A jar, or a square left alone, may pay in fifty years."
}

test "the advice points to a jar that can be read, and the trench says that its room has one" {
  tab = open_each_game(idle(1926, 1946))
  dig(tab, "F3", "Trowel and sample")
  expect advice(tab) == "There's a jar in the store that the laboratory can read."
  choose(tab, "G4")
  expect tab.texts(css(".layer-ruin .stored")) == ["You have a jar of this layer, from F3."]
  expect tab.count(css(".stored")) == 1
  choose(tab, "H4")
  expect tab.count(css(".stored")) == 0
}

test "the advice and the buttons say when the weeks have run out, and then the money" {
  set_time_limit(120s)
  tab = open_game()
  for (label, layers) in [("A6", 3), ("B6", 3), ("C6", 3), ("D6", 1)] {
    dig(tab, label, "Shovel", layers: layers)
  }

  expect accounts(tab)[..2] == ["£30", "0"]
  expect advice(tab) == "The weeks have run out. Move on, or buy more if you can afford them."
  expect refusal_on(tab, "Shovel") == "There are too few weeks left this season."
  tab.click("Buy 2 weeks for £25")
  expect accounts(tab)[0] == "£5" and refusal_on(tab, "Trowel") == "There isn't enough money."
  tab.click("Shovel")
  expect accounts(tab)[..2] == ["£0", "1"]
  expect advice(tab) == "The money has run out, so it's time to move on."
}
