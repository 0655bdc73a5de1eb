import test_tabs { BrowserTab, css }
import ./helpers { accounts, choose, open_game, turn_to }

with test_tabs

// F2 is the shrine, where a shovel turns up half of a goddess and then the altar.
fn with_the_altar_found() -> BrowserTab {
  tab = open_game()
  choose(tab, "F2")
  for _ in 0..2 { tab.click("Shovel") }
  tab
}

test "there's nothing to publish before anything is found" {
  tab = open_game()
  turn_to(tab, "Papers")
  expect tab.is_visible("0 of 40 conclusions published")
  expect tab.count(css(".questions li")) == 40
  expect tab.texts(css(".questions li"))[2]
    == "How old is the first house? £180 Needs a large find and radiocarbon (from 1956)"
  expect tab.count(css(".ready button, .advice button")) == 0
}

test "a paper is paid once, wherever and however often its button is pressed" {
  tab = with_the_altar_found()
  turn_to(tab, "Papers")
  expect tab.texts(css(".advice p")) == ["The household prayed to the goddess of a spring."]
  expect tab.texts(css(".ready button, .advice button")) == ["Publish for £80", "Publish for £80"]
  tab.double_click(css(each(".ready button", ".advice button")))
  tab.reload()
  turn_to(tab, "Papers")
  expect tab.is_visible("1 of 40 conclusions published")
  expect accounts(tab) == ["£150", "8", "2"]
  expect tab.count(css(".ready button, .advice button")) == 0
  expect tab.texts(css(".published li")) == ["The household prayed to the goddess of a spring. £80"]
}

test "half of the evidence gives a lead to the other half, or says how that was lost" {
  tab = with_the_altar_found()
  turn_to(tab, "Papers")
  expect tab.texts(css(".leads small")) == [
    "✓ Altar to the spring",
    "The pollen in F2's villa layer went out on a shovel in 1926.",
    "✓ Headless goddess",
    "Needs a large find: Well, ruin layer",
  ]
  expect tab.count(css(".questions li")) == 37
}

test "a lead that's safe in a jar says when it can be read" {
  tab = open_game()
  choose(tab, "F2")
  for step in ["Shovel", "Trowel and sample"] { tab.click(step) }
  turn_to(tab, "Papers")
  expect tab.is_visible("Needs pollen (from 1946): Shrine, villa layer")
}
