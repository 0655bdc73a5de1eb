// On field 1 the plow takes rows 2 to 4, the gas main columns C and D, and the bypass rows 2 and 3.
import test_tabs { css }
import ./helpers {
  accounts, choose, current_year, dig, found, go_on_to, open_game, records, saved_text, turn_to,
}
import ./rules/game { Move }
import ./rules/helpers as rules { dig_to, idle, survey_at }
import ./rules/threats { Paths }

with test_tabs

const ten_weeks = "You have 10 weeks left. Money carries over, but weeks don't."

fn announced(threat: Str) -> Text {
  "The {threat} season ends. Rescue it, protect it or lose it."
}

test "the news announces each threat, the question counts its layers, and so does the next news" {
  set_time_limit(180s)
  plow = announced("plow will destroy the ruin layer in rows 2 to 4, as the 1946")
  gas_main =
    announced("gas main will destroy the ruin and villa layers in columns C and D, as the 1966")
  bypass = announced("bypass will destroy all three layers in rows 2 and 3, as the 1996")
  seasons: List<(Int, Text, List<Text>)> = [
    (1936, "", [plow]),
    (1946, "", [plow]),
    (
      1956,
      "The plow will destroy 27 layers. ",
      ["The plow destroyed 27 layers in 1946.", gas_main],
    ),
    (1966, "", [gas_main]),
    (1976, "The gas main will destroy 18 layers. ", ["The gas main destroyed 18 layers in 1966."]),
    (1986, "", [bypass]),
    (1996, "", [bypass]),
    (2006, "The bypass will destroy 32 layers. ", ["The bypass destroyed 32 layers in 1996."]),
    (2016, "", []),
  ]
  tab = open_game()
  for (year, question, news) in seasons {
    tab.click("On to {year}")
    expect tab.is_visible(question + ten_weeks)
    tab.click("End the season")
    expect tab.texts(css(".news .threat")) == news
    expect tab.texts(css(".news dd"))[..2] == ["0", "0"]
    tab.click("Begin the season")
  }
}

test "a strike is asked about even with no weeks, no money and no paper" {
  set_time_limit(120s)
  digs = ["A5", "B5", "D5"].flat_map(label => dig_to(label, :farm)) + dig_to("E5", :ruin)
  tab = open_game(idle(1926, 1946) + digs)
  expect accounts(tab) == ["£0", "0", "6"]
  save = saved_text(tab)
  tab.click("On to 1956")
  expect tab.is_visible("The plow will destroy 27 layers.")
  tab.click("Keep working")
  choose(tab, "E2")
  expect saved_text(tab) == save and records(tab) == []

  for step in ["On to 1956", "End the season"] { tab.click(step) }
  tab.reload()
  expect current_year(tab) == "1956" and accounts(tab)[0] == "£80"
  choose(tab, "E2")
  expect records(tab) == ["Destroyed by the plow in 1946."]
}

test "a strike that would destroy nothing isn't asked about" {
  set_time_limit(120s)

  // The mosaic and the strongbox pay for it, and each season skips the digs that it can't make.
  digs = Paths { field: 1 }.squares(:plow).flat_map(square => dig_to(square.label(), :ruin))
  grants =
    dig_to("E2", :villa) + dig_to("D3", :villa) + [Move.publish(:mosaic), Move.publish(:treasure)]
  season = digs + [Move.end_season]
  tab = open_game(grants + season + season + digs + dig_to("A1", :ruin))
  expect accounts(tab)[1] == "0"
  tab.click("On to 1956")
  expect tab.texts(css(".news .threat"))[0] == "The plow destroyed 0 layers in 1946."
}

test "the report blames the strike that took the last of a clue" {
  set_time_limit(120s)
  tab = open_game(idle(1926, 2026))
  expect tab.texts(css(".ending dd")) == ["0", "15", "25"]
  expect tab.texts(css(".lost", showing: "How grand was the dining room?")) == [
    "How grand was the dining room? The large find in E2's villa layer was destroyed by the bypass in 1996.",
  ]
}

test "looking back, a square that only threats have touched is unexplored" {
  set_time_limit(120s)
  tab = open_game(idle(1926, 2026))
  tab.click("See the dug field")
  choose(tab, "E2")
  expect tab.is_visible("E2 · Unexplored") and tab.count(css(".signals")) == 0
  expect records(tab) == [
    "Destroyed by the plow in 1946.",
    "Destroyed by the bypass in 1996.",
    "Destroyed by the bypass in 1996.",
  ]
  turn_to(tab, "Finds")
  expect tab.is_visible("0 finds recorded")
}

test "a rescued jar is read, and a shovel takes the layer under the plowed one" {
  set_time_limit(120s)
  tab = open_game(idle(1926, 1946))
  choose(tab, "E3")
  expect not tab.is_disabled("Protect")
  tab.click("Trowel and sample")
  expect accounts(tab)[0] == "£48" and tab.count(css(".standing")) == 0
  expect tab.is_disabled("Protect")
    and tab.is_visible("No announced threat would take a layer here.")
  expect go_on_to(tab, 1956).contains("The plow will destroy 26 layers.")
  turn_to(tab, "Store")
  tab.click("Read pollen in E3 ruin layer")
  expect found(tab) == ["Birch and hazel pollen"]
  dig(tab, "G2", "Shovel")
  expect records(tab) == ["Destroyed by the plow in 1946.", "Shoveled in 1956."]
  expect found(tab) == ["Pillars of a heated floor"]
  expect accounts(tab)[..2] == ["£60", "9"]
}

test "a record drops what a survey showed in a layer once that's destroyed" {
  set_time_limit(120s)
  tab = open_game([survey_at("E2", :probe)] + idle(1926, 1946))
  choose(tab, "E2")
  expect tab.texts(css(".strata li:has(.signal-large) h3 small"))
    == ["after the roof fell", "the Roman floors"]
  go_on_to(tab, 1956)
  expect tab.texts(css(".strata li:has(.signal-large) h3 small")) == ["the Roman floors"]
}

test "the plow is blamed for the last of the pollen, though the rest was shoveled that season" {
  set_time_limit(120s)
  digs = ["E3", "F3", "G3", "E4", "F4"].flat_map(label => dig_to(label, :ruin))
  tab = open_game(idle(1926, 1946) + digs + idle(1946, 2026))
  expect tab.texts(css(".lost", showing: "What came after?"))
    == ["What came after? The pollen in G4's ruin layer was destroyed by the plow in 1946."]
}
