import json
import test_tabs { BrowserTab, TestColor, css, open_blank_tab }
import ./art/plan
import ./rules/diary { Diary }
import ./rules/game { Move }

// Opens the page on field 1, with these moves already made.
pub fn open_game(moves: [Move] = []) -> BrowserTab {
  tab = open_blank_tab()
  tab.store(:local, "diary", json.encode(Diary { field: 1, moves: moves.list() }))
  tab.visit("/")
  tab
}

// The color at a point of a drawing that's 1000 units wide, whatever size it's shown at.
pub fn color_in(tab: BrowserTab, canvas: Str, x: F64, y: F64) -> TestColor {
  scale = tab.bounding_box(css(canvas)).width / F64(plan.width)
  tab.color_at(css(canvas), x * scale, y * scale)
}
