import test_tabs { becomes_true, css }
import ./helpers {
  accounts, begin_field, choose, dig, go_on_to, open_game, refusal_on, summary, turn_to,
}
import ./rules/helpers as rules { dig_to, idle }
import ./rules/players { clear_the_site, dig_with_foresight }

with test_tabs

test "a century is played to its report, which says where and when each answer was lost" {
  set_time_limit(120s)
  tab = open_game(has_threats: false)
  choose(tab, "G6")
  for step in ["Shovel", "Trowel and sample", "Publish for £90"] { tab.click(step) }
  dig(tab, "I6", "Trowel", layers: 2)
  for year in 1936..=2016 by 10 { go_on_to(tab, year) }
  tab.click("See the villa")
  expect tab.is_visible(
    "This ends the century. You have 1 conclusion to publish, and 4 tests to run."
  )
  tab.click("End the season")

  expect summary(tab) == ["The wheat keeps its secret.", "1", "36", "3"]
  expect tab.texts(css(".told")) == ["One woman was buried in lead, within sight of the house."]
  expect tab.count(css(".left"), showing: "never published") == 1
  expect tab.texts(css(".lost small")) == [
    "The soil in I6's villa layer went unsampled in 1926.",
    "The DNA in G6's villa layer decayed in a jar from 1926.",
    "The DNA in G6's ruin layer went out on a shovel in 1926.",
  ]
}

test "shoveling everything gets the verdict that it deserves" {
  tab = open_game(clear_the_site(1, [:shovel]).moves, has_threats: false)
  expect summary(tab) == ["The story went on the spoil heap.", "13", "0", "27"]
}

test "a field that's left to its threats isn't said to have gone on the spoil heap" {
  tab = open_game(idle(1926, 2026))
  expect summary(tab) == ["The machines got there first.", "0", "15", "25"]
}

test "the spoil heap keeps the blame when the threats took just half of what was lost" {
  moves = ["A2", "B1", "D3", "E2", "G6"].flat_map(label => dig_to(label, :villa))
    + idle(1926, 1936)
    + ["A4", "F2", "F3", "G2"].flat_map(label => dig_to(label, :villa))
    + idle(1936, 2026)
  tab = open_game(moves)
  expect summary(tab) == ["The story went on the spoil heap.", "0", "18", "22"]
  expect tab.count(css(".lost small"), showing: "was destroyed by") == 11
}

test "the machines take over from the spoil heap above half, and from no other verdict" {
  (published, lost, struck, expected) = each(
    (0, 22, 12, "The machines got there first."),
    (0, 23, 12, "The machines got there first."),
    (0, 23, 11, "The story went on the spoil heap."),
    (12, 15, 8, "The machines got there first."),
    (12, 14, 14, "A few rooms have come to light."),
    (0, 20, 20, "The wheat keeps its secret."),
    (24, 16, 16, "The house has people in it again."),
    (35, 5, 5, "You can almost hear them."),
  )
  expect verdict(Tally { published, left: 40 - published - lost, lost, struck }) == expected
}

test "a perfect century tells the whole story" {
  has_threats = each(false, true)
  tab = open_game(dig_with_foresight(1, has_threats: has_threats).moves, has_threats: has_threats)
  expect summary(tab) == ["You can almost hear them.", "40", "0", "0"]
}

test "a century with one probe in it has nothing to publish, and its picture names its field" {
  set_time_limit(120s)
  tab = open_game()
  begin_field(tab, 140)
  choose(tab, "E2")
  tab.click("Probe")
  expect accounts(tab)[..2] == ["£70", "9"] and refusal_on(tab, "Probe") == "That's been done here."
  turn_to(tab, "Finds")
  expect tab.is_visible("Nothing has been found yet.")
  for year in 1936..=2016 by 10 { go_on_to(tab, year) }
  tab.click("See the villa")
  expect tab.is_visible(
    "This ends the century. You have 0 conclusions to publish, and 0 tests to run."
  )
  for step in ["End the season", "Save picture"] { tab.click(step) }
  expect becomes_true(10s, () => tab.downloads().size == 1)
  expect tab.downloads().map(file => file.name) == ["villa-140.png"]
}
