import test_tabs { css, open_tab }
import ./helpers { accounts, begin_field, choose, figures, found, open_game }
import ./rules/players { follow_the_surveys }

with test_tabs

test "README.md's example leads from a fresh browser to a first grant" {
  set_time_limit(120s)
  tab = open_tab("/")
  tab.set_frame_rate(4)
  begin_field(tab, 7)
  expect figures(tab) == ["Field 7", "1926", "£80", "10", "2"]
  choose(tab, "E1")
  tab.click("Probe")
  expect tab.texts(css(".signals li:first-child"))
    == ["large finds", "large finds", "no large finds"]
  expect accounts(tab)[0] == "£70"
  for _ in 0..2 { tab.click("Shovel") }
  expect found(tab) == ["Fallen wall painting", "Mosaic floor"] and accounts(tab)[0] == "£60"
  tab.click(css(".advice button", text: "Publish for £130"))
  expect accounts(tab)[..2] == ["£190", "7"]
}

test "clicking at random breaks nothing" {
  set_time_limit(120s)
  has_threats = each(false, true)
  moves = follow_the_surveys(1, has_threats: has_threats).moves
  tab = open_game(moves[..100], has_threats: has_threats)
  choose(tab, "G3")
  tab.run_random_steps(40)
  expect tab.is_visible("Leave Some for Later")
}
