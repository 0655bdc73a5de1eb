// On field 1 the plow takes rows 2 to 4, the gas main columns C and D, and the bypass rows 2 and 3.
import test_tabs { BrowserTab, css }
import ./helpers { accounts, begin_field, choose, found, go_on_to, open_game, refusal_on }
import ./rules/helpers as rules { dig_to, idle }

with test_tabs

fn standing(tab: BrowserTab) -> List<Text> { tab.texts(css(".standing")) }

fn can_dig(tab: BrowserTab) -> Bool {
  ["Shovel", "Trowel", "Trowel and sample"].any(label => not tab.is_disabled(label))
}

test "nothing is threatened, or can be protected, before the plow is announced" {
  tab = open_game()
  choose(tab, "F2")
  expect standing(tab) == [] and not tab.is_visible("Protect")
  go_on_to(tab, 1936)
  expect standing(tab) == ["Threatened by the plow in 1946: the ruin layer."]
  expect tab.texts(css("[aria-label=Protect] :is(.cost, small)"))
    == ["£18, 0 weeks", "Spared by every threat, but can't be dug before 2006."]
}

test "protected squares are paid for at a rising price, are spared, and open again in 2006" {
  set_time_limit(180s)
  tab = open_game(idle(1926, 1936))
  choose(tab, "E6")
  expect standing(tab) == [] and not tab.is_visible("Protect")
  for (label, funds) in [("F2", "£62"), ("G2", "£26")] {
    choose(tab, label)
    tab.click("Protect")
    expect accounts(tab) == [funds, "10", "4"] and not tab.is_visible("Protect")
  }

  choose(tab, "H2")
  expect tab.is_disabled("Protect")
  expect tab.texts(css("[aria-label=Protect] :is(.cost, small)"))
    == ["£54, 0 weeks", "There isn't enough money."]

  tab.reload()
  choose(tab, "F2")
  var questions = Map<Int, Text>()
  for year in 1936..=1996 by 10 {
    expect standing(tab) == ["Protected from every threat. It can't be dug before 2006."]
    expect not can_dig(tab)
    questions[year] = go_on_to(tab, year + 10)
  }

  for (year, count) in [(1946, 25), (1966, 18), (1996, 28)] {
    expect questions.get(year)?.contains("will destroy {count} layers.") == true
  }

  expect standing(tab) == ["Protected from every threat."]
  tab.click("Shovel")
  expect found(tab) == ["Headless goddess"] and accounts(tab)[0] == "£182"
}

test "protecting the last of the pollen leaves its question for later" {
  set_time_limit(120s)
  digs = ["E3", "F3", "G3", "E4", "F4"].flat_map(label => dig_to(label, :ruin))
  tab = open_game(idle(1926, 1946) + digs)
  choose(tab, "G4")
  tab.click("Protect")
  expect accounts(tab)[0] == "£{80 - 5 * 8 - 24}"
  for year in 1956..=2016 by 10 { go_on_to(tab, year) }
  for step in ["See the villa", "End the season"] { tab.click(step) }
  expect tab.texts(css(".ending dd")) == ["0", "16", "24"]
  expect tab.count(css(".left"), showing: "What came after?") == 1
  tab.click("See the dug field")
  choose(tab, "G4")
  expect standing(tab) == ["Protected from every threat."] and not tab.is_visible("Protect")
}

test "the button keeps its height in a notebook that has to scroll" {
  tab = open_game(idle(1926, 1996))
  tab.resize(1366, 800)
  choose(tab, "E3")
  expect tab.bounding_box("Protect").height == tab.bounding_box("Shovel").height
}

// On field 4 the plow takes rows 1 to 3, the gas main columns F and G, and the bypass rows 5 and 6.
test "a square says which of its layers the bypass would take, and a fenced one can't be dug" {
  set_time_limit(120s)
  tab = open_game()
  begin_field(tab, 4)
  for year in 1936..=1986 by 10 { go_on_to(tab, year) }
  expect accounts(tab)[0] == "£144"
  choose(tab, "A6")
  expect standing(tab) == ["Threatened by the bypass in 1996: all three layers."]
  tab.click("Protect")
  expect accounts(tab)[..2] == ["£90", "10"]
  expect refusal_on(tab, "Shovel") == "It's protected until 2006."
  choose(tab, "F6")
  expect standing(tab) == ["Threatened by the bypass in 1996: the farm layer."]
  expect tab.texts(css("[aria-label=Protect] .cost")) == ["£108, 0 weeks"]
  expect tab.is_disabled("Protect")
}
