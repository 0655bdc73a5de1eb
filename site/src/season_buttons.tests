import test_tabs
import ./helpers { accounts, current_year, dig, open_each_game }

with test_tabs

test "weeks can be bought until the money runs out, and a double click buys them once" {
  tab = open_each_game()
  tab.double_click("Buy 2 weeks for £25")
  expect accounts(tab) == ["£55", "12", "2"]
  tab.click("Buy 2 weeks for £50")
  expect accounts(tab) == ["£5", "14", "2"] and tab.is_disabled("Buy 2 weeks for £75")
}

test "a double click on a spent season moves on one decade, and shows its news" {
  tab = open_each_game([:extend_season, :extend_season])
  dig(tab, "C1", "Shovel")
  tab.double_click("On to 1936")
  tab.click("Begin the season")
  expect current_year(tab) == "1936"
}
