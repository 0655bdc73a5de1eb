import test_tabs { BrowserTab, css, open_tab, wait }
import ./helpers { accounts, choose }

with test_tabs

const lost_save = "Your saved game couldn't be read, so a new dig has begun."

fn field(tab: BrowserTab) -> List<Text> { tab.texts(css(".byline span")) }

test "a save that can't be read is announced until a move is made" {
  set_time_limit(120s)
  tab = open_tab("/")
  tab.set_frame_rate(4)
  expect not tab.is_visible(lost_save)
  tab.store(:unsent, "diary", "not JSON")
  tab.reload()
  expect accounts(tab) == ["£80", "10", "2"] and tab.is_visible(lost_save)
  wait(1m)
  choose(tab, "D3")
  expect tab.is_visible(lost_save)
  tab.click("Shovel")
  expect not tab.is_visible(lost_save)
  begun = field(tab)
  tab.reload()
  expect field(tab) == begun and accounts(tab)[0] == "£75" and not tab.is_visible(lost_save)
}
