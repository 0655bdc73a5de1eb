// A tab that's frozen, or in the back/forward cache, misses what other tabs save. Until it catches
// up, its buttons are those of a game that has moved on.
import test_tabs { css, open_tab, wait }
import ./helpers {
  accounts, choose, color_in, current_year, dig, enter_field, hear, miss, newest_save,
  open_each_game, open_game, turn_to,
}
import ./rules/helpers as rules { dig_to, idle }

with test_tabs

test "a tab that still shows the last report doesn't throw away the dig that another has begun" {
  tab = open_each_game(idle(1926, 2026))
  newer = Diary { field: 2, moves: idle(1926, 1936) }
  miss(tab, newer)
  tab.click(each("Dig another", "New field"))
  tab.click("Discard them")
  expect newest_save(tab) == newer
}

test "a tab that still shows untouched ground doesn't begin again a field that another has dug" {
  tab = open_game()
  newer = Diary { field: 1, moves: dig_to("E2", :ruin), has_threats: true }
  miss(tab, newer)
  enter_field(tab, each("1", "140"))
  tab.click("Abandon it")
  expect newest_save(tab) == newer
  expect tab.has_text(css(".message"), "The game has moved on in another tab")
}

test "a dig that was chosen at one villa isn't made at another" {
  tab = open_each_game()
  choose(tab, "D3")
  miss(tab, Diary { field: 2 })
  tab.click("Shovel")
  expect newest_save(tab) == Diary { field: 2 } and tab.is_visible("Field 2")
}

test "agreeing to end 1926 doesn't end 1936" {
  tab = open_game(has_threats: false)
  tab.click("On to 1936")
  miss(tab, Diary { field: 1, moves: idle(1926, 1936) })
  tab.click("End the season")
  expect current_year(tab) == "1936" and tab.count(css(".news")) == 0
}

test "weeks that were offered for £25 aren't sold for £50" {
  tab = open_game(has_threats: false)
  miss(tab, Diary { field: 1, moves: [:extend_season] })
  tab.click("Buy 2 weeks for £25")
  expect accounts(tab) == ["£55", "12", "2"]
}

test "a laboratory that ran no tests doesn't report that it found nothing" {
  tab = open_game(idle(1926, 1956) + dig_to("F3", :ruin, technique: :sample), has_threats: false)
  turn_to(tab, "Store")
  miss(tab, Diary { field: 2 })
  tab.click("Run 2 tests for £20")
  expect tab.count(css(".message")) == 1 and not tab.has_text(css(".message"), "found nothing")
}

test "an answer doesn't abandon digging that another tab did while the question was open" {
  first = open_each_game()
  first.click("New field")
  second = open_tab("/")
  dig(second, "D3", "Shovel")
  first.click("Abandon it")
  expect first.is_visible("Field 1") and accounts(first) == ["£75", "9", "2"]
  expect first.has_text(css(".message"), "The game has moved on in another tab")
}

test "a tab that was refused has caught up, and can go on" {
  tab = open_game(has_threats: false)
  choose(tab, "D3")
  miss(tab, Diary { field: 1, moves: [:extend_season] })
  tab.click("Shovel")
  expect accounts(tab) == ["£55", "12", "2"]
  tab.click("Shovel")
  expect accounts(tab) == ["£50", "11", "2"]
}

test "a game that another tab has begun shows no dust or laboratory result from the last one" {
  set_time_limit(120s)
  tab = open_game(idle(1926, 1956), has_threats: false)
  dig(tab, "F3", "Trowel and sample")
  expect color_in(tab, "#dust", 600.0, 300.0).a > 0
  turn_to(tab, "Store")
  tab.click("Run 2 tests for £20")
  expect tab.count(css(".message")) == 1
  first = newest_save(tab)
  for save in [Diary { field: 1, moves: first.moves + idle(1956, 2026) }, Diary { field: 2 }] {
    hear(tab, save)
  }

  if each("dust", "result") == "dust" {
    expect color_in(tab, "#dust", 600.0, 300.0).a == 0
  } else {
    hear(tab, first)
    expect tab.count(css(".message")) == 0
  }
}

test "dust that's still rising when another tab begins a field doesn't hang over that field" {
  tab = open_each_game()
  dig(tab, "F3", "Shovel")
  expect color_in(tab, "#dust", 600.0, 300.0).a > 0
  hear(tab, Diary { field: 2 })
  wait(1s)
  expect color_in(tab, "#dust", 600.0, 300.0).a == 0
}
