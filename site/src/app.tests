import test_tabs { css, open_tab }
import ./helpers {
  accounts, choose, current_field, dig, figures, found, open_earlier_save, open_game, records,
  turn_to,
}
import ./rules/players { follow_the_surveys }
import ./rules/saves { surveyed_century }

with test_tabs

const unfinished_save: Str = embed "rules/saves/unfinished.json"

test "the field is fixed as the page opens, and a reload or a second tab gets the same one" {
  tab = open_tab("/")
  field = current_field(tab)
  expect tab.stored(:unsent, "diary") is not none
  tab.reload()
  expect current_field(tab) == field
  expect current_field(open_tab("/")) == field
}

test "a game that an earlier version saved carries on over the same villa" {
  tab = open_earlier_save(unfinished_save)
  expect tab.is_visible("Field 7") and accounts(tab) == ["£{80 - 5 - 20 + 130}", "10", "3"]
  choose(tab, "E1")
  expect tab.is_visible("E1 · Dining room")
  expect records(tab) == ["Shoveled in 1926.", "Sampled in 1926."]
  expect found(tab) == ["Fallen wall painting", "Mosaic floor"]
}

test "a whole century that an earlier version saved gets the same report" {
  tab = open_earlier_save(surveyed_century)
  expect tab.texts(css(".ending dd")) == ["29", "0", "11"]
}

test "an earlier version's save is carried over once, and never takes the place of a newer one" {
  tab = open_earlier_save(unfinished_save)
  dig(tab, "E1", "Shovel")
  tab.reload()
  expect figures(tab) == ["Field 7", "1936", "£179", "9", "3"]
  tab.store(:unsent, "diary", "not JSON")
  tab.reload()
  expect accounts(tab) == ["£80", "10", "2"]
}

test "a damaged save gives a new game" {
  tab = open_tab("/")
  tab.store(:unsent, "diary", each("not JSON", `{"field":0}`))
  tab.reload()
  expect accounts(tab) == ["£80", "10", "2"]
}

test "a damaged save from an earlier version gives a new game" {
  tab = open_earlier_save(each("not JSON", `{"field":0}`))
  expect accounts(tab) == ["£80", "10", "2"]
}

test "every screen fits a phone" {
  set_time_limit(120s)
  has_threats = each(false, true)
  moves = follow_the_surveys(1, has_threats: has_threats).moves
  tab = open_game(moves[..moves.size - 1], has_threats: has_threats)
  tab.resize(360, 740)
  choose(tab, "I1")
  expect tab.is_visible("I1 · Open field")
  for leaf in ["Trench", "Store", "Papers", "Finds"] {
    turn_to(tab, leaf)
    expect not tab.overflows_horizontally(css("html, .leaf"))
  }

  for step in ["See the villa", "End the season"] { tab.click(step) }
  expect tab.is_visible(css(".plate")) and not tab.overflows_horizontally(css("html"))
}

test "clicking at random breaks nothing" {
  set_time_limit(120s)
  has_threats = each(false, true)
  moves = follow_the_surveys(1, has_threats: has_threats).moves
  tab = open_game(moves[..100], has_threats: has_threats)
  choose(tab, "G3")
  tab.run_random_steps(40)
  expect tab.is_visible("Leave Some for Later")
}
