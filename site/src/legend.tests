import test_tabs { css }
import ./helpers { open_game }

with test_tabs

test "the legend tells what was found from what was looked for" {
  tab = open_game(has_threats: false)
  expect tab.texts(css(".legend p")) == [
    "Found here: large finds small finds rich earth Survey cards have a band for each layer, from the top down.",
    "Looked for here: large finds small finds rich earth",
  ]
}

test "the legend explains threats, in a game that has them" {
  set_time_limit(120s)
  has_threats = each(false, true)
  tab = open_game(has_threats: has_threats)
  tab.resize(1366, 800)
  marks: List<Text> = [
    "threatened",
    "protected, no digging before 2006",
    "plow",
    "gas main",
    "bypass",
  ]
  expect tab.texts(css(".threat-marks span")) == if has_threats { marks } else { [] }

  // The field makes room for the legend's extra line.
  advice = tab.bounding_box(css(".advice"))
  expect 775.0 < advice.y + advice.height < 785.0
}
