import test_tabs { css }
import ./helpers { accounts, choose, current_year, open_each_game, open_game }

with test_tabs

test "ending a season early asks first, and the news counts what was kept and thrown away" {
  tab = open_each_game()
  choose(tab, "D3")
  for technique in ["Shovel", "Trowel and sample", "Trowel"] { tab.click(technique) }
  tab.click("On to 1936")
  expect tab.is_visible(
    "You have 5 weeks left. Money carries over, but weeks don't. You have 1 paper ready to publish, for £140."
  )
  tab.click("Keep working")
  expect current_year(tab) == "1926"

  tab.click("On to 1936")
  tab.click("End the season")
  expect tab.texts(css(".news dd")) == ["1", "2", "£6"]
  expect tab.is_visible("The county society has collected £8 to keep you going.")
  tab.click("Begin the season")
  expect current_year(tab) == "1936" and accounts(tab) == ["£48", "10", "3"]
}

test "the news tells of each new method, and goes with Escape or a reload" {
  set_time_limit(120s)
  tab = open_game()
  for step in ["On to 1936", "End the season"] { tab.click(step) }
  expect tab.has_text(css(".news"), "A geologist lends you an auger.")
  tab.press("escape")
  expect tab.count(css(".news")) == 0
  for step in ["On to 1946", "End the season"] { tab.click(step) }
  expect tab.has_text(css(".news"), "Botanists have learned to count the pollen in old earth.")
  tab.reload()
  expect current_year(tab) == "1946" and accounts(tab)[..2] == ["£80", "10"]
  expect tab.count(css(".news")) == 0
}
