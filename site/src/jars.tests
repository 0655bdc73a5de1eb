import test_tabs { BrowserTab, css, open_tab }
import ./helpers { accounts, dig, found, go_on_to, open_each_game, open_game, turn_to }
import ./rules/helpers as rules { dig_to, idle }

with test_tabs

// The shrine's ruin was shoveled away in 1926, and its floor was sampled.
fn with_a_jar_in(year: Int) -> BrowserTab {
  tab = open_each_game(dig_to("F2", :villa, technique: :sample) + idle(1926, year))
  turn_to(tab, "Store")
  tab
}

test "a layer that was troweled without a sample leaves nothing to read" {
  tab = open_each_game(idle(1926, 1946))
  dig(tab, "F3", "Trowel")
  tab.click("Store")
  expect tab.is_visible("0 of 6 shelves filled") and tab.count(css(".leaf button")) == 0
}

test "a jar waits for its method, and what it gives up can be published" {
  tab = with_a_jar_in(1936)
  expect tab.texts(css(".jar h3")) == ["Shrine F2 villa layer, 1926"]
  expect tab.texts(css(".tests > *"))
    == ["pollen in 1946", "radiocarbon in 1956", "seeds in 1976", "soil in 1986", "too old for DNA"]
  tab.click("Publish for £80")
  go_on_to(tab, 1946)
  tab.click("Read pollen in F2 villa layer")
  expect found(tab) == ["Meadowsweet pollen"] and tab.is_visible("✓ pollen")
  expect tab.has_text(css(".message"), "New evidence: Meadowsweet pollen.")
  tab.click("Publish for £180")
  expect accounts(tab) == ["£{80 - 5 - 20 + 80 - 8 + 180}", "10", "5"]
}

test "all the tests can be run at once, for the price on the button" {
  tab = with_a_jar_in(2016)
  expect tab.texts(css("[role=tab] .badge")) == ["4", "1"]
  tab.double_click("Run 4 tests for £120")
  expect accounts(tab)[0] == "£120" and tab.count(css(".leaf button")) == 0
  expect tab.texts(css("[role=tab] .badge")) == ["2"]
}

test "a test that finds nothing says so" {
  tab = with_a_jar_in(1956)
  tab.click("Read radiocarbon in F2 villa layer")
  expect tab.has_text(css(".message"), "The laboratory found nothing new.")
}

test "tests that can't all be afforded can still be run one at a time" {
  tab = with_a_jar_in(2016)
  tab.click("Buy 2 weeks for £150")
  expect tab.is_disabled("Run 4 tests for £120")
  for method in ["pollen", "seeds", "soil"] { tab.click("Read {method} in F2 villa layer") }
  expect accounts(tab)[0] == "£0" and tab.is_disabled("Read radiocarbon in F2 villa layer")
}

test "a jar from 2006 is frozen, and gives up its DNA in 2016" {
  set_time_limit(120s)
  tab = open_game(idle(1926, 2006))
  dig(tab, "G6", "Trowel and sample")
  expect accounts(tab)[..2] == ["£104", "8"]
  turn_to(tab, "Store")
  expect tab.texts(css(".jar h3")) == ["Tomb G6 ruin layer, 2006, frozen"]
  expect tab.is_visible("DNA in 2016")
  go_on_to(tab, 2016)
  tab.click("Read DNA in G6 ruin layer")
  expect accounts(tab)[0] == "£210"
  expect tab.texts(css(".message")) == ["New evidence: Plague DNA from a late grave."]
  tab.click("Publish for £600")
  expect accounts(tab)[0] == "£810"
}

test "a result shows only in the tab that asked for it, and goes at another tab's move" {
  set_time_limit(120s)
  first = open_game(idle(1926, 1946))
  dig(first, "E3", "Trowel and sample")
  turn_to(first, "Store")
  first.click("Read pollen in E3 ruin layer")
  result: List<Text> = ["New evidence: Birch and hazel pollen."]
  expect accounts(first)[..2] == ["£40", "8"] and first.texts(css(".message")) == result
  second = open_tab("/")
  turn_to(second, "Store")
  expect second.count(css(".message")) == 0 and first.texts(css(".message")) == result
  dig(second, "A6", "Shovel")
  expect accounts(first)[..2] == ["£32", "7"] and first.count(css(".message")) == 0
  expect first.texts(css(".jar .found li")) == ["Birch and hazel pollen"]
}
