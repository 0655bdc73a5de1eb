import test_tabs { css, open_tab }
import ./helpers { accounts, choose, dig, figures, open_each_game, records }
import ./rules/helpers as rules { idle }

with test_tabs

test "every kind of change to the game is saved where a crash can't take it" {
  set_time_limit(120s)
  tab = open_each_game(idle(1926, 1946))

  // Only the area :unsent is sure to outlast a crash, so this browser is given nothing else.
  survivor = open_tab("/", browser: "survivor")
  survivor.set_frame_rate(4)
  choose(tab, "F2")
  changes: List<List<Text>> = [
    ["Shovel"],
    ["Trowel and sample"],
    ["Publish for £80"],
    ["Probe"],
    ["Buy 2 weeks for £40"],
    [css("[role=tab]", showing: "Store"), "Run 1 test for £8"],
    ["On to 1956", "End the season", "Begin the season"],
    ["New field", "Abandon it"],
  ]
  for clicks in changes {
    before = figures(tab)
    for target in clicks { tab.click(target) }

    for key in tab.stored_keys(:unsent) { survivor.store(:unsent, key, tab.stored(:unsent, key)) }

    expect figures(tab) != before and figures(survivor) == figures(tab)
  }
}

test "the game goes on when the browser can't save it, and says so" {
  tab = open_each_game()
  tab.set_storage_full(true)
  choose(tab, "D3")
  for step in ["Shovel", "Trowel"] { tab.click(step) }
  expect accounts(tab) == ["£60", "7", "2"] and tab.count(css(".record")) == 2
  expect tab.has_text(css("[role=alert]"), "couldn't be saved")
}

test "two tabs dig the same ground, and neither brings a layer back" {
  first = open_each_game()
  second = open_tab("/")
  choose(first, "D3")
  choose(second, "D3")
  first.click("Shovel")
  second.click("Trowel")
  expect records(first) == ["Shoveled in 1926. Nothing was found.", "Troweled in 1926."]
  expect accounts(first) == ["£60", "7", "2"] and accounts(second) == accounts(first)
}

test "a dig shows, however many moves the save holds already" {
  tab = open_each_game(List.filled(1000, :publish(:mosaic)))
  dig(tab, "D3", "Shovel")
  expect tab.count(css(".record")) == 1 and accounts(tab) == ["£75", "9", "2"]
}
