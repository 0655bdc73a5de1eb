import test_tabs { css }
import ./helpers { open_each_game, open_game }

with test_tabs

test "the guide opens and closes" {
  tab = open_each_game()
  tab.click("How to dig")
  expect tab.is_visible(css(".guide"))
  tab.click("Back to the field")
  expect not tab.is_visible(css(".guide"))
}

test "the guide explains threats, in a game that has them" {
  has_threats = each(false, true)
  tab = open_game(has_threats: has_threats)
  tab.click("How to dig")
  for words in ["Three threats", "Dig it first, or protect it."] {
    expect tab.is_visible(words) == has_threats
  }
}
