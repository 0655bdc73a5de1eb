import test_tabs { BrowserTab, css }
import ./helpers { accounts, choose, dig, miss, open_each_game, open_game, turn_to }
import ./rules/diary { Diary }
import ./rules/game { Move }
import ./rules/helpers as rules { dig_to, idle }

with test_tabs

// Toasts and Stet's own notices aren't drawn today, and are here so that they'd be caught.
const any_message = ".message, .toast, [role=alert]"

test "only the newest laboratory result shows, and the field can be clicked at once" {
  set_time_limit(120s)
  tab = open_game(idle(1926, 1986), has_threats: false)
  tab.resize(1366, 800)
  dig(tab, "E3", "Trowel and sample")
  turn_to(tab, "Store")
  for method in ["pollen", "radiocarbon", "seeds"] { tab.click("Read {method} in E3 ruin layer") }
  expect accounts(tab)[0] == "£18"
  expect tab.texts(css(any_message)) == ["The laboratory found nothing new."]
  choose(tab, "B1")
  expect tab.is_visible("B1 · Unexplored")
}

// Every message is in the window, and clear of the field and of all the buttons but its own.
fn expect_a_clear_view(tab: BrowserTab, window_height: Int) {
  controls = tab.bounding_boxes(css(".field, button:not(:is({any_message}) *)"))
  for message in tab.bounding_boxes(css(any_message)) {
    expect message.y >= 0.0 and message.y + message.height <= F64(window_height)
    expect controls.filter(control => control.overlaps(message)) == []
  }
}

// It's 1976, and the mosaic has paid for the tests.
fn with_five_jars() -> BrowserTab {
  seasons = ["A1", "B1", "C1", "D1", "E1"].flat_map(
    label => dig_to(label, :ruin, technique: :sample) + [Move.end_season]
  )
  open_game(dig_to("E2", :villa) + seasons + [Move.publish(:mosaic)], has_threats: false)
}

type Occasion = one_test | all_tests | refusal | refusal_on_the_report | lost_save | full_storage

test "no kind of message hides a square or a button, on a desktop or a phone" {
  set_time_limit(300s)
  (width, height) = each((1366, 800), (390, 800))
  occasion = each(Occasion.all)
  tab = if occasion == :refusal_on_the_report {
    open_game(idle(1926, 2026), has_threats: false)
  } else {
    with_five_jars()
  }

  tab.resize(width, height)
  match occasion {
    :one_test => {
      turn_to(tab, "Store")
      tab.click("Read pollen in A1 ruin layer")
    }
    :all_tests => {
      turn_to(tab, "Store")
      tab.click("Run 15 tests for £225")
    }
    :refusal => {
      miss(tab, Diary { field: 2 })
      for step in ["On to 1986", "End the season"] { tab.click(step) }
    }
    :refusal_on_the_report => {
      miss(tab, Diary { field: 2, moves: idle(1926, 2026) })
      for step in ["Dig another", "Discard them"] { tab.click(step) }
    }
    :lost_save => {
      tab.store(:unsent, "diary", "not JSON")
      tab.reload()
    }
    :full_storage => {
      tab.set_storage_full(true)
      dig(tab, "D3", "Shovel")
    }
  }

  expect_a_clear_view(tab, height)
}

test "a refusal stays until it's dismissed or a move is made" {
  tab = open_each_game()
  miss(tab, Diary { field: 2 })
  tab.click("Buy 2 weeks for £25")
  expect tab.texts(css(any_message))
    == ["The game has moved on in another tab, so nothing was done."]
  tab.click(each("Dismiss", "Buy 2 weeks for £25"))
  expect tab.count(css(any_message)) == 0
}

test "a laboratory result goes at the next move, or when another leaf is turned to" {
  set_time_limit(120s)
  tab = with_five_jars()
  turn_to(tab, "Store")
  tab.click("Read pollen in A1 ruin layer")
  expect tab.count(css(any_message)) == 1
  if each(true, false) {
    tab.click("Buy 2 weeks for £75")
  } else {
    for leaf in ["Papers", "Store"] { turn_to(tab, leaf) }
  }

  expect tab.count(css(any_message)) == 0
}

test "a browser that can't save still says so on the report" {
  tab = open_each_game(idle(1926, 2016))
  tab.set_storage_full(true)
  for step in ["Buy 2 weeks for £150", "See the villa", "End the season"] { tab.click(step) }
  expect tab.has_text(css(".ending [role=alert]"), "couldn't be saved")
}
