import test_tabs { css }
import ./helpers { open_each_game, turn_to }
import ./rules/helpers as rules { dig_to, idle }

with test_tabs

test "the catalog lists each find, newest first, under the year that it was recorded" {
  tab = open_each_game(dig_to("F2", :villa, technique: :sample) + idle(1926, 1946))
  turn_to(tab, "Store")
  tab.click("Run 1 test for £8")
  tab.click("Finds")
  expect tab.texts(css(".catalog tbody tr")) == [
    "Meadowsweet pollen F2 villa 1946",
    "Rolled lead curse F2 villa 1926",
    "Altar to the spring F2 villa 1926",
    "Headless goddess F2 ruin 1926",
  ]
}
