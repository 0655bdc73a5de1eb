// A tab that's frozen, or in the back/forward cache, misses what other tabs save. Until it catches
// up, its buttons are those of a game that has moved on. So is a question that was left open.
import json
import test_tabs { css, open_tab }
import ./helpers {
  accounts, choose, current_field, current_year, dig, enter_field, figures, go_on_to, miss,
  newest_save, open_each_game, open_game, records, saved_text, turn_to,
}
import ./rules/diary { Diary }
import ./rules/game { Move }
import ./rules/helpers as rules { dig_to, idle, square_named }

with test_tabs

test "a tab that missed another's dig can't dig that layer again, or save over it" {
  tab = open_game(has_threats: false)
  choose(tab, "D3")
  newer = Diary { field: 1, moves: dig_to("D3", :ruin) }
  miss(tab, newer)
  tab.click("Trowel and sample")
  expect tab.has_text(css(".message"), "The game has moved on in another tab, so nothing was done.")
  expect saved_text(tab) == json.encode(newer)
  expect records(tab) == ["Shoveled in 1926. Nothing was found."]
}

test "a dig that was chosen at one villa isn't made at another" {
  tab = open_each_game()
  choose(tab, "D3")
  miss(tab, Diary { field: 2 })
  tab.click("Shovel")
  expect newest_save(tab) == Diary { field: 2 } and tab.is_visible("Field 2")
}

test "a tab that was refused has caught up, and can go on" {
  tab = open_game(has_threats: false)
  choose(tab, "D3")
  miss(tab, Diary { field: 1, moves: [:extend_season] })
  tab.click("Shovel")
  expect accounts(tab) == ["£55", "12", "2"]
  tab.click("Shovel")
  expect accounts(tab) == ["£50", "11", "2"]
}

test "weeks that were offered for £25 aren't sold for £50" {
  tab = open_game(has_threats: false)
  miss(tab, Diary { field: 1, moves: [:extend_season] })
  tab.click("Buy 2 weeks for £25")
  expect accounts(tab) == ["£55", "12", "2"]
}

test "a protection that was offered for £18 isn't sold for £36" {
  tab = open_game(idle(1926, 1936))
  choose(tab, "F2")
  moves = idle(1926, 1936) + [Move.protect(square_named("G2"))]
  miss(tab, Diary { field: 1, moves, has_threats: true })
  tab.click("Protect")
  expect accounts(tab)[0] == "£62"
    and tab.texts(css(".standing")) == ["Threatened by the plow in 1946: the ruin layer."]
}

test "a laboratory that ran no tests doesn't report that it found nothing" {
  tab = open_game(idle(1926, 1956) + dig_to("F3", :ruin, technique: :sample), has_threats: false)
  turn_to(tab, "Store")
  miss(tab, Diary { field: 2 })
  tab.click("Run 2 tests for £20")
  expect tab.count(css(".message")) == 1 and not tab.has_text(css(".message"), "found nothing")
}

test "agreeing to end 1926 doesn't end 1936" {
  tab = open_game(has_threats: false)
  tab.click("On to 1936")
  miss(tab, Diary { field: 1, moves: idle(1926, 1936) })
  tab.click("End the season")
  expect current_year(tab) == "1936" and tab.count(css(".news")) == 0
}

test "two tabs that end the same season move on one decade" {
  first = open_each_game()
  first.click("On to 1936")
  go_on_to(open_tab("/"), 1936)
  first.click("End the season")
  expect current_year(first) == "1936"
}

test "a question left open in one tab doesn't end a season of the field that another has begun" {
  first = open_each_game()
  first.click("On to 1936")
  second = open_tab("/")
  for step in ["New field", "Abandon it"] { second.click(step) }
  first.click("End the season")
  expect current_year(second) == "1926"
}

test "a question about a strike is asked again if another tab protects a square meanwhile" {
  set_time_limit(120s)
  first = open_game(idle(1926, 1946))
  first.click("On to 1956")
  second = open_tab("/")
  choose(second, "F2")
  second.click("Protect")
  first.click("End the season")
  expect first.has_text(css(".message"), "The game has moved on in another tab")
  expect go_on_to(first, 1956).contains("The plow will destroy 26 layers.")
}

test "a tab that still shows the last report doesn't throw away the dig that another has begun" {
  tab = open_each_game(idle(1926, 2026))
  newer = Diary { field: 2, moves: idle(1926, 1936) }
  miss(tab, newer)
  tab.click(each("Dig another", "New field"))
  tab.click("Discard them")
  expect newest_save(tab) == newer
}

test "a tab that still shows untouched ground doesn't begin again a field that another has dug" {
  tab = open_game()
  newer = Diary { field: 1, moves: dig_to("E2", :ruin), has_threats: true }
  miss(tab, newer)
  enter_field(tab, each("1", "140"))
  tab.click("Abandon it")
  expect newest_save(tab) == newer
  expect tab.has_text(css(".message"), "The game has moved on in another tab")
}

test "an answer doesn't abandon digging that another tab did while the question was open" {
  first = open_each_game()
  first.click("New field")
  second = open_tab("/")
  dig(second, "D3", "Shovel")
  first.click("Abandon it")
  expect first.is_visible("Field 1") and accounts(first) == ["£75", "9", "2"]
  expect first.has_text(css(".message"), "The game has moved on in another tab")
}

test "agreeing to a chosen field doesn't abandon digging that another tab did meanwhile" {
  set_time_limit(120s)
  first = open_game()
  enter_field(first, "140")
  second = open_tab("/")
  dig(second, "E2", "Shovel")
  first.click("Abandon it")
  expect first.is_visible("The game has moved on in another tab, so nothing was done.")
  for tab in [first, second] { expect figures(tab) == ["Field 1", "1926", "£75", "9", "2"] }
}

test "a question left open in one tab doesn't abandon the field that another has begun" {
  first = open_each_game()
  first.click("New field")
  second = open_tab("/")
  for step in ["New field", "Abandon it"] { second.click(step) }
  dig(second, "D3", "Shovel")
  first.click("Abandon it")
  expect accounts(second) == ["£75", "9", "2"]
}

test "agreeing to lose a finished villa doesn't discard the dig that another tab has begun" {
  set_time_limit(120s)
  first = open_each_game(idle(1926, 2026))
  first.click(each("Dig another", "New field"))
  expect first.is_visible("Field 1")
  second = open_tab("/")
  for step in ["Dig another", "Discard them"] { second.click(step) }
  dig(second, "D3", "Shovel")
  field = current_field(second)
  first.click("Discard them")
  expect first.is_visible("The game has moved on in another tab, so nothing was done.")
  for tab in [first, second] {
    expect current_field(tab) == field and accounts(tab) == ["£75", "9", "2"]
  }
}
