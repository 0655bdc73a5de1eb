import test_tabs { BrowserTab, css, open_tab }
import ./helpers {
  accounts, choose, color_in, current_field, dig, figures, found, lost_save_message,
  open_earlier_save, open_game, records,
}
import ./rules/saves { surveyed_century }

with test_tabs

const unfinished_save: Str = embed "rules/saves/unfinished.json"

test "the field is fixed as the page opens, and a reload or a second tab gets the same one" {
  tab = open_tab("/")
  field = current_field(tab)
  expect tab.stored(:unsent, "diary") is not none
  tab.reload()
  expect current_field(tab) == field
  expect current_field(open_tab("/")) == field
}

test "a game that an earlier version saved carries on over the same villa" {
  tab = open_earlier_save(unfinished_save)
  expect tab.is_visible("Field 7") and accounts(tab) == ["£{80 - 5 - 20 + 130}", "10", "3"]
  choose(tab, "E1")
  expect tab.is_visible("E1 · Dining room")
  expect records(tab) == ["Shoveled in 1926.", "Sampled in 1926."]
  expect found(tab) == ["Fallen wall painting", "Mosaic floor"]
}

test "a whole century that an earlier version saved gets the same report" {
  tab = open_earlier_save(surveyed_century)
  expect tab.texts(css(".ending dd")) == ["29", "0", "11"]
}

test "an earlier version's save is carried over once, and never takes the place of a newer one" {
  tab = open_earlier_save(unfinished_save)
  dig(tab, "E1", "Shovel")
  tab.reload()
  expect figures(tab) == ["Field 7", "1936", "£179", "9", "3"]
  tab.store(:unsent, "diary", "not JSON")
  tab.reload()
  expect accounts(tab) == ["£80", "10", "2"]
}

// The accounts are what the page shows if that save is loaded.
data Save { text: Text, accounts: List<Text>? = none }

const damaged = Save { text: "not JSON" }

test "whatever is saved, the game that counts is loaded, or else the player is told" {
  set_time_limit(240s)
  newer =
    each(none, some(damaged), some(Save { text: `{"field":2}`, accounts: ["£80", "10", "2"] }))
  earlier = each(
    none,
    some(damaged),
    some(Save { text: `{"field":0}` }),
    some(Save { text: `{"field":3,"moves":["extend_season"]}`, accounts: ["£55", "12", "2"] }),
  )
  tab = open_game(has_threats: false)
  tab.store(:local, "diary", earlier?.text, is_heard: false)
  tab.store(:unsent, "diary", newer?.text, is_heard: false)
  tab.reload()
  counts = if newer is none { earlier } else { newer }
  expect accounts(tab) == (counts?.accounts else ["£80", "10", "2"])
  expect tab.is_visible(lost_save_message) == (counts is some(save) and save.accounts is none)
}

fn announces_the_plow(tab: BrowserTab) -> Bool {
  for step in ["On to 1936", "End the season"] { tab.click(step) }
  tab.has_text(css(".news"), "The plow will destroy the ruin layer")
}

test "a first dig has threats, and so does one that replaces a damaged save" {
  set_time_limit(120s)
  tab = open_tab("/")
  tab.set_frame_rate(4)
  if each(false, true) { tab.store(:unsent, "diary", "not JSON") }
  tab.reload()
  expect announces_the_plow(tab)
}

test "a game that was saved before there were threats has none, and the next dig has them" {
  set_time_limit(180s)
  tab = open_game(has_threats: false)
  earlier = `{"field":1,"moves":["end_season"]}`
  is_carried_over = each(false, true)
  tab.store(:local, "diary", earlier, is_heard: false)
  tab.store(:unsent, "diary", if is_carried_over { none } else { some(earlier) }, is_heard: false)
  tab.reload()
  choose(tab, "E2")
  for year in [1946, 1956] {
    expect not tab.is_visible("Protect") and color_in(tab, "#works", 800.0, 150.0).a == 0
    tab.click("On to {year}")
    expect tab.is_visible("You have 10 weeks left. Money carries over, but weeks don't.")
    tab.click("End the season")
    expect tab.count(css(".threat, .threat-marks")) == 0
    tab.click("Begin the season")
  }

  tab.reload()
  dig(tab, "E2", "Shovel")
  expect found(tab) == ["Fallen wall painting"] and accounts(tab)[0] == "£70"

  for step in ["New field", "Abandon it"] { tab.click(step) }
  tab.reload()
  expect announces_the_plow(tab)
}
