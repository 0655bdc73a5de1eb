import test_tabs { BrowserTab, css }
import ./helpers { accounts, choose, open_game, turn_to }
import ./rules/game { Move }

with test_tabs

const any_message = ".toast, [role=alert]"

test "only the newest laboratory result shows, and the field can be clicked at once" {
  set_time_limit(120s)
  tab = open_game(List.filled(6, Move.end_season))
  tab.resize(1366, 800)
  choose(tab, "E3")
  tab.click("Trowel and sample")
  turn_to(tab, "Store")
  for method in ["pollen", "radiocarbon", "seeds"] { tab.click("Read {method} in E3 ruin layer") }
  expect accounts(tab)[0] == "£18"
  expect tab.texts(css(any_message)) == ["The laboratory found nothing new."]
  choose(tab, "B1")
  expect tab.is_visible("B1 · Unexplored")
}
