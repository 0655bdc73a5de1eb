import test_tabs { css }
import ./helpers { accounts, current_year, dig, open_each_game, saved_text }

with test_tabs

// In field 1, the mosaic is in E2's villa layer, and nothing is buried in A6 or B6.
test "with no money left, ending a season asks if a ready paper would pay for its weeks" {
  set_time_limit(120s)
  tab = open_each_game()
  dig(tab, "E2", "Shovel", layers: 2)
  tab.click("Buy 2 weeks for £25")
  dig(tab, "A6", "Trowel", layers: 3)
  expect accounts(tab) == ["£0", "4", "2"]
  save = saved_text(tab)
  tab.click("On to 1936")
  expect current_year(tab) == "1926"
  expect tab.is_visible(
    "You have 4 weeks left. Money carries over, but weeks don't. You have 1 paper ready to publish, for £130."
  )

  if each("decline", "agree") == "decline" {
    tab.click("Keep working")
    expect saved_text(tab) == save
    tab.click("Publish for £130")
    expect current_year(tab) == "1926" and accounts(tab) == ["£130", "4", "2"]
  } else {
    for step in ["End the season", "Begin the season"] { tab.click(step) }
    expect current_year(tab) == "1936" and accounts(tab) == ["£48", "10", "4"]
    expect tab.is_visible("Publish for £130")
  }
}

test "the question adds up the papers that are ready, and leaves out one that's published" {
  set_time_limit(120s)
  tab = open_each_game()
  dig(tab, "G6", "Shovel", layers: 2)
  for step in ["Publish for £90", "On to 1936"] { tab.click(step) }
  expect tab.is_visible("You have 8 weeks left. Money carries over, but weeks don't.")
  tab.click("Keep working")
  for square in ["E2", "F2"] { dig(tab, square, "Shovel", layers: 2) }
  tab.click("On to 1936")
  expect tab.has_text(css("dialog"), "You have 2 papers ready to publish, for £{130 + 80}.")
}

test "a season with weeks, but no money and no paper, ends without a question" {
  tab = open_each_game([:extend_season, :extend_season])
  dig(tab, "A6", "Shovel")
  expect accounts(tab) == ["£0", "13", "2"]
  for step in ["On to 1936", "Begin the season"] { tab.click(step) }
  expect current_year(tab) == "1936" and accounts(tab)[0] == "£48"
}

test "a season with money and a paper, but no weeks, ends without a question" {
  set_time_limit(120s)
  tab = open_each_game()
  dig(tab, "E2", "Shovel", layers: 2)
  dig(tab, "A6", "Trowel", layers: 3)
  dig(tab, "B6", "Trowel")
  expect accounts(tab) == ["£10", "0", "2"] and tab.is_visible("Publish for £130")
  for step in ["On to 1936", "Begin the season"] { tab.click(step) }
  expect current_year(tab) == "1936" and accounts(tab)[0] == "£48"
}
