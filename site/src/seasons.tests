import test_tabs { css }
import ./helpers { accounts, choose, current_year, dig, open_each_game, open_game, saved_text }

with test_tabs

test "ending a season early asks first, and the news counts what was kept and thrown away" {
  tab = open_each_game()
  choose(tab, "D3")
  for technique in ["Shovel", "Trowel and sample", "Trowel"] { tab.click(technique) }
  tab.click("On to 1936")
  expect tab.is_visible(
    "You have 5 weeks left. Money carries over, but weeks don't. You have 1 paper ready to publish, for £140."
  )
  tab.click("Keep working")
  expect current_year(tab) == "1926"

  tab.click("On to 1936")
  tab.click("End the season")
  expect tab.texts(css(".news dd")) == ["1", "2", "£6"]
  expect tab.is_visible("The county society has collected £8 to keep you going.")
  tab.click("Begin the season")
  expect current_year(tab) == "1936" and accounts(tab) == ["£48", "10", "3"]
}

test "weeks can be bought until the money runs out, and a double click buys them once" {
  tab = open_each_game()
  tab.double_click("Buy 2 weeks for £25")
  expect accounts(tab) == ["£55", "12", "2"]
  tab.click("Buy 2 weeks for £50")
  expect accounts(tab) == ["£5", "14", "2"] and tab.is_disabled("Buy 2 weeks for £75")
}

test "a double click on a spent season moves on one decade, and shows its news" {
  tab = open_each_game([:extend_season, :extend_season])
  dig(tab, "C1", "Shovel")
  tab.double_click("On to 1936")
  tab.click("Begin the season")
  expect current_year(tab) == "1936"
}

// In field 1, the mosaic is in E2's villa layer, and nothing is buried in A6 or B6.
test "with no money left, ending a season asks if a ready paper would pay for its weeks" {
  set_time_limit(120s)
  tab = open_each_game()
  dig(tab, "E2", "Shovel", layers: 2)
  tab.click("Buy 2 weeks for £25")
  dig(tab, "A6", "Trowel", layers: 3)
  expect accounts(tab) == ["£0", "4", "2"]
  save = saved_text(tab)
  tab.click("On to 1936")
  expect current_year(tab) == "1926"
  expect tab.is_visible(
    "You have 4 weeks left. Money carries over, but weeks don't. You have 1 paper ready to publish, for £130."
  )

  if each("decline", "agree") == "decline" {
    tab.click("Keep working")
    expect saved_text(tab) == save
    tab.click("Publish for £130")
    expect current_year(tab) == "1926" and accounts(tab) == ["£130", "4", "2"]
  } else {
    for step in ["End the season", "Begin the season"] { tab.click(step) }
    expect current_year(tab) == "1936" and accounts(tab) == ["£48", "10", "4"]
    expect tab.is_visible("Publish for £130")
  }
}

test "the question adds up the papers that are ready, and leaves out one that's published" {
  set_time_limit(120s)
  tab = open_each_game()
  dig(tab, "G6", "Shovel", layers: 2)
  for step in ["Publish for £90", "On to 1936"] { tab.click(step) }
  expect tab.is_visible("You have 8 weeks left. Money carries over, but weeks don't.")
  tab.click("Keep working")
  for square in ["E2", "F2"] { dig(tab, square, "Shovel", layers: 2) }
  tab.click("On to 1936")
  expect tab.has_text(css("dialog"), "You have 2 papers ready to publish, for £{130 + 80}.")
}

test "a season with weeks, but no money and no paper, ends without a question" {
  tab = open_each_game([:extend_season, :extend_season])
  dig(tab, "A6", "Shovel")
  expect accounts(tab) == ["£0", "13", "2"]
  for step in ["On to 1936", "Begin the season"] { tab.click(step) }
  expect current_year(tab) == "1936" and accounts(tab)[0] == "£48"
}

test "a season with money and a paper, but no weeks, ends without a question" {
  set_time_limit(120s)
  tab = open_each_game()
  dig(tab, "E2", "Shovel", layers: 2)
  dig(tab, "A6", "Trowel", layers: 3)
  dig(tab, "B6", "Trowel")
  expect accounts(tab) == ["£10", "0", "2"] and tab.is_visible("Publish for £130")
  for step in ["On to 1936", "Begin the season"] { tab.click(step) }
  expect current_year(tab) == "1936" and accounts(tab)[0] == "£48"
}

test "the timeline names what each decade brings" {
  tab = open_game()
  expect tab.texts(css(".timeline span"))
    == ["Probe", "Auger", "Pollen", "Carbon", "Magnet", "Seeds", "Soil", "Radar", "Freezer", "DNA"]
}

test "the news tells of each new method, and goes with Escape or a reload" {
  set_time_limit(120s)
  tab = open_game()
  for step in ["On to 1936", "End the season"] { tab.click(step) }
  expect tab.has_text(css(".news"), "A geologist lends you an auger.")
  tab.press("escape")
  expect tab.count(css(".news")) == 0
  for step in ["On to 1946", "End the season"] { tab.click(step) }
  expect tab.has_text(css(".news"), "Botanists have learned to count the pollen in old earth.")
  tab.reload()
  expect current_year(tab) == "1946" and accounts(tab)[..2] == ["£80", "10"]
  expect tab.count(css(".news")) == 0
}
