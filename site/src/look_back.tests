import test_tabs { BrowserTab, css, open_tab }
import ./helpers {
  choose, color_in, hear, newest_save, open_each_game, open_game, records, saved_text, turn_to,
}
import ./rules/helpers as rules { dig_to, idle, survey_at }

with test_tabs

fn buttons(tab: BrowserTab) -> List<Text> { tab.texts(css("main button:not(.catalog *)")) }

test "the report leads to the field, its records and its finds, and back, with nothing changed" {
  set_time_limit(120s)
  tab = open_game(dig_to("E2", :villa) + idle(1926, 2026), has_threats: false)
  (width, height) = each((1366, 800), (390, 800))
  tab.resize(width, height)
  (report, save) = (tab.screen(), saved_text(tab))
  tab.click("See the dug field")
  expect tab.is_focused(css(".looking-back h2"))
  choose(tab, "E2")
  expect color_in(tab, "#works", 500.0, 200.0).a == 255
  expect tab.is_visible("E2 · Dining room")
  expect records(tab) == ["Shoveled in 1926.", "Shoveled in 1926.", "Undug."]
  expect buttons(tab) == ["Back to the report", "Trench", "Finds"]
  turn_to(tab, "Finds")
  expect tab.texts(css(".catalog tbody tr"))
    == ["Mosaic floor E2 villa 1926", "Fallen wall painting E2 ruin 1926"]
  expect buttons(tab) == ["Back to the report", "Trench", "Finds"]
  expect not tab.overflows_horizontally(css("html, .leaf"))
  tab.click("Back to the report")
  expect tab.screen() == report and saved_text(tab) == save
}

test "looking back shows what was surveyed, and nothing else that's in the ground" {
  set_time_limit(120s)
  tab = open_game([survey_at("C3", :probe)] + idle(1926, 2026), has_threats: false)
  tab.click("See the dug field")

  // D3 has a strongbox, a ring and pigment in its villa layer. G6, unsurveyed, has a coffin.
  choose(tab, "D3")
  expect tab.texts(css(".layer-villa .signals li"))
    == ["large finds", "small finds?", "rich earth?"]
  choose(tab, "G6")
  expect tab.is_visible("G6 · Unexplored") and tab.count(css(".signals .unknown")) == 9
  expect records(tab) == ["Undug.", "Undug.", "Undug."]
  expect tab.count(css(".found li")) == 0 and color_in(tab, "#works", 700.0, 600.0).a == 0
  turn_to(tab, "Finds")
  expect tab.is_visible("0 finds recorded")
}

test "looking back starts afresh, whatever was open when the century ended" {
  set_time_limit(120s)
  tab = open_each_game(dig_to("E2", :villa) + idle(1926, 2016))
  choose(tab, "E2")
  turn_to(tab, "Papers")
  for step in ["See the villa", "End the season", "See the dug field"] { tab.click(step) }
  expect tab.texts(css("[role=tab][aria-selected=true]")) == ["Trench"]
  expect tab.is_visible("Choose a square to read its record.")
}

test "a tab that's looking back follows another to its new field, and then to its report" {
  set_time_limit(120s)
  first = open_each_game(idle(1926, 2026))
  finished = newest_save(first)
  first.click("See the dug field")
  second = open_tab("/")
  for step in ["Dig another", "Discard them"] { second.click(step) }
  expect first.is_visible("On to 1936")

  // This stands for the other tab playing to a report, which would take a century of clicks.
  hear(first, finished)
  expect first.is_visible("The final report, 2026")
}
