import test_tabs { BrowserTab, css }
import ./helpers { accounts, choose, dig, open_each_game, open_game, turn_to }
import ./rules/players { dig_with_foresight }

with test_tabs

// F2 is the shrine, where a shovel turns up half of a goddess and then the altar.
fn with_the_altar_found() -> BrowserTab {
  tab = open_each_game()
  dig(tab, "F2", "Shovel", layers: 2)
  tab
}

test "there's nothing to publish before anything is found" {
  tab = open_each_game()
  turn_to(tab, "Papers")
  expect tab.is_visible("0 of 40 conclusions published")
  expect tab.count(css(".questions li")) == 40
  expect tab.texts(css(".questions li"))[2]
    == "How old is the first house? £180 Needs a large find and radiocarbon (from 1956)"
  expect tab.count(css(".ready button, .advice button")) == 0
}

test "a paper is paid once, wherever and however often its button is pressed" {
  tab = with_the_altar_found()
  turn_to(tab, "Papers")
  expect tab.texts(css(".advice p")) == ["The household prayed to the goddess of a spring."]
  expect tab.texts(css(".ready button, .advice button")) == ["Publish for £80", "Publish for £80"]
  tab.double_click(css(each(".ready button", ".advice button")))
  tab.reload()
  turn_to(tab, "Papers")
  expect tab.is_visible("1 of 40 conclusions published")
  expect accounts(tab) == ["£150", "8", "2"]
  expect tab.count(css(".ready button, .advice button")) == 0
  expect tab.texts(css(".published li")) == ["The household prayed to the goddess of a spring. £80"]
}

test "half of the evidence gives a lead to the other half, or says how that was lost" {
  tab = with_the_altar_found()
  turn_to(tab, "Papers")
  expect tab.texts(css(".leads small")) == [
    "✓ Altar to the spring",
    "The pollen in F2's villa layer went out on a shovel in 1926.",
    "✓ Headless goddess",
    "Needs a large find: Well, ruin layer",
  ]
  expect tab.count(css(".questions li")) == 37
}

test "a lead that's safe in a jar says when it can be read" {
  tab = open_each_game()
  choose(tab, "F2")
  for step in ["Shovel", "Trowel and sample"] { tab.click(step) }
  turn_to(tab, "Papers")
  expect tab.is_visible("Needs pollen (from 1946): Shrine, villa layer")
}

test "the open questions are grouped under the report's chapters, in its order" {
  tab = with_the_altar_found()
  turn_to(tab, "Papers")
  chapters = tab.texts(css(".leaf h4"))
  expect chapters == ["Before the villa", "The house", "The estate", "How it ended"]

  // The shrine is ready, and the garlands and the goddess are leads.
  expect chapters.map(title => tab.count(css("h4 + [aria-label='{title}'] li")))
    == [6, 15 - 2, 12, 7 - 1]
  expect tab.texts(css("h4 + ul li:first-child span:first-child")) == [
    "What stood here before the courtyard?",
    "How grand was the dining room?",
    "What paid for it all?",
    "When did the money stop?",
  ]
}

test "a chapter with no open question is left out" {
  moves = dig_with_foresight(1).moves
  last = moves.find_last_where(move => move == :publish(:wildwood)) else panic("it's published")
  tab = open_game(moves[..last + 1], has_threats: false)
  turn_to(tab, "Papers")

  // Only the first chapter has no question that waits for DNA.
  expect tab.texts(css(".leaf h4")) == ["The house", "The estate", "How it ended"]
}
