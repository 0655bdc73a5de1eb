import json
import test_tabs { BrowserTab, TestColor, css, open_blank_tab }
import ./art/plan
import ./rules/diary { Diary }
import ./rules/game { Move }

// Opens the page in a browser that has only this save, where earlier versions kept theirs.
pub fn open_earlier_save(text: Str) -> BrowserTab {
  tab = open_blank_tab()
  tab.store(:local, "diary", text)
  tab.visit("/")
  tab.set_frame_rate(4)
  tab
}

// Opens the page on field 1, with these moves already made. The game has threats, as every new one
// does. It goes in as an earlier version's save, since a test can't write to :unsent until the page
// is open.
pub fn open_game(moves: [Move] = [], has_threats: Bool = true) -> BrowserTab {
  open_earlier_save(json.encode(Diary { field: 1, moves: moves.list(), has_threats }))
}

// Runs the test twice: in a game with threats, and in one that was saved before there were any.
pub fn open_each_game(moves: [Move] = []) -> BrowserTab {
  open_game(moves, has_threats: each(true, false))
}

pub fn saved_text(tab: BrowserTab) -> Text {
  tab.stored(:unsent, "diary") else panic("the game is always saved")
}

pub fn newest_save(tab: BrowserTab) -> Diary { json.decode<Diary>(saved_text(tab)) }

// Another tab saves a game, and this one hears of it.
pub fn hear(tab: BrowserTab, newer: Diary) { tab.store(:unsent, "diary", json.encode(newer)) }

// Another tab saves a game while this one is frozen, so that this one is behind.
pub fn miss(tab: BrowserTab, newer: Diary) {
  tab.store(:unsent, "diary", json.encode(newer), is_heard: false)
}

// The color at a point of a drawing that's 1000 units wide, whatever size it's shown at.
pub fn color_in(tab: BrowserTab, canvas: Str, x: F64, y: F64) -> TestColor {
  scale = tab.bounding_box(css(canvas)).width / F64(plan.width)
  tab.color_at(css(canvas), x * scale, y * scale)
}

// The middle of a square such as "D3", in the drawing's units.
pub fn middle_of(label: Str) -> (F64, F64) {
  (100.0 + 100.0 * F64(label[0] - 'A'), 100.0 + 100.0 * F64(label[1] - '1'))
}

pub fn choose(tab: BrowserTab, label: Str) {
  scale = tab.bounding_box(css(".field")).width / F64(plan.width)
  (x, y) = middle_of(label)
  tab.point_at(css(".field"), x * scale, y * scale)
  tab.pointer_down()
  tab.pointer_up()
}

// Chooses a square, and digs some layers of it with the button that has this label.
pub fn dig(tab: BrowserTab, label: Str, button: Str, layers: Int = 1) {
  choose(tab, label)
  for _ in 0..layers { tab.click(button) }
}

// The funds, the weeks that are left and the free shelves.
pub fn accounts(tab: BrowserTab) -> List<Text> { tab.texts(css(".accounts dd")) }

pub fn current_field(tab: BrowserTab) -> Text { tab.texts(css(".byline span")).join("") }

pub fn current_year(tab: BrowserTab) -> Text { tab.texts(css("[aria-current=step] b")).join("") }

// All that the masthead says of a dig: its field, its year and its accounts.
pub fn figures(tab: BrowserTab) -> List<Text> {
  [current_field(tab), current_year(tab)] + accounts(tab)
}

// The report's verdict and its totals.
pub fn summary(tab: BrowserTab) -> List<Text> { tab.texts(css(".ending h2, .ending dd")) }

// Ends a season that has to be asked about, closes the news, and returns what the question said.
pub fn go_on_to(tab: BrowserTab, year: Int) -> ignorable Text {
  tab.click("On to {year}")
  question = tab.texts(css("dialog")).join("")
  for step in ["End the season", "Begin the season"] { tab.click(step) }
  question
}

// What the chosen square's record says of each layer that's gone.
pub fn records(tab: BrowserTab) -> List<Text> { tab.texts(css(".record")) }

// What the open leaf lists as found.
pub fn found(tab: BrowserTab) -> List<Text> { tab.texts(css(".found li")) }

// A tab's name may have a count after it.
pub fn turn_to(tab: BrowserTab, leaf: Str) { tab.click(css("[role=tab]", showing: leaf)) }

// Opens the box for a field's number, and sends an entry.
pub fn enter_field(tab: BrowserTab, entry: Str) {
  tab.click("Choose a field")
  tab.type(css("input"), entry)
  tab.click("Dig there")
}

// Gives up a dig for the field that has this number.
pub fn begin_field(tab: BrowserTab, number: Int) {
  enter_field(tab, "{number}")
  tab.click("Abandon it")
}

// The reason that a move's button gives for being disabled. It's empty if the button can be used.
pub fn refusal_on(tab: BrowserTab, label: Str) -> Text {
  tab.texts(css("[aria-label='{label}']:disabled small")).join("")
}

pub const lost_save_message = "Your saved game couldn't be read, so a new dig has begun."
