import test_tabs
import ./helpers { choose, open_game }
import ./rules/players { follow_the_surveys }

with test_tabs

test "clicking at random breaks nothing" {
  set_time_limit(120s)
  has_threats = each(false, true)
  moves = follow_the_surveys(1, has_threats: has_threats).moves
  tab = open_game(moves[..100], has_threats: has_threats)
  choose(tab, "G3")
  tab.run_random_steps(40)
  expect tab.is_visible("Leave Some for Later")
}
