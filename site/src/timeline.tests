import test_tabs { css }
import ./helpers { open_game }

with test_tabs

test "the timeline names what each decade brings" {
  tab = open_game()
  expect tab.texts(css(".timeline span"))
    == ["Probe", "Auger", "Pollen", "Carbon", "Magnet", "Seeds", "Soil", "Radar", "Freezer", "DNA"]
}
