import random
import test_tabs { BrowserTab, css, open_tab, wait }
import ./helpers {
  accounts, begin_field, choose, current_field, dig, figures, go_on_to, hear, lost_save_message,
  open_each_game, open_game, saved_text,
}
import ./rules/diary { Diary }

with test_tabs

test "a save that can't be read is announced until a move is made" {
  set_time_limit(120s)
  tab = open_tab("/")
  tab.set_frame_rate(4)
  expect not tab.is_visible(lost_save_message)
  tab.store(:unsent, "diary", "not JSON")
  tab.reload()
  expect accounts(tab) == ["£80", "10", "2"] and tab.is_visible(lost_save_message)
  wait(1m)
  choose(tab, "D3")
  expect tab.is_visible(lost_save_message)
  tab.click("Shovel")
  expect not tab.is_visible(lost_save_message)
  begun = current_field(tab)
  tab.reload()
  expect current_field(tab) == begun
    and accounts(tab)[0] == "£75"
    and not tab.is_visible(lost_save_message)
}

test "however a save is damaged, an open page keeps its game, and the next to load is told" {
  set_time_limit(240s)
  tab = open_game([:extend_season], has_threats: false)
  text = each("", "null", `{"field":0}`, `{"field":1,"moves":["dance"]}`, `{"field":1,"mo`)
  tab.store(:unsent, "diary", text)
  expect accounts(tab) == ["£55", "12", "2"] and not tab.is_visible(lost_save_message)
  tab.reload()
  expect accounts(tab) == ["£80", "10", "2"] and tab.is_visible(lost_save_message)
}

test "the message also goes when it's dismissed, with a new field, or at another tab's move" {
  set_time_limit(120s)
  tab = open_each_game()
  tab.store(:unsent, "diary", "not JSON")
  tab.reload()
  for step in ["On to 1936", "Keep working"] { tab.click(step) }
  expect tab.is_visible(lost_save_message)
  match each("dismiss", "new field", "other tab") {
    "dismiss" => tab.click("Dismiss")
    "new field" => for step in ["New field", "Abandon it"] { tab.click(step) }
    else => open_tab("/").click("Buy 2 weeks for £25")
  }

  expect not tab.is_visible(lost_save_message)
}

fn dig_on_field_140() -> BrowserTab {
  tab = open_game()
  begin_field(tab, 140)
  dig(tab, "E1", "Shovel")
  tab
}

fn cut_the_save_short(tab: BrowserTab) {
  text = saved_text(tab)
  tab.store(:unsent, "diary", text.first_bytes(text.size / 2))
}

fn figures_and_messages(tab: BrowserTab) -> List<Text> {
  figures(tab) + tab.texts(css(".message p"))
}

test "a tab whose damaged save gives way to another tab's new dig says why, until a move" {
  set_time_limit(180s)
  first = dig_on_field_140()
  cut_the_save_short(first)
  expect figures_and_messages(first) == ["Field 140", "1926", "£75", "9", "2"]
  second = open_tab("/")
  expect figures_and_messages(second)[1..] == ["1926", "£80", "10", "2", lost_save_message]
  expect figures_and_messages(first) == figures_and_messages(second)
  mover = if each(true, false) { first } else { second }
  mover.click("Buy 2 weeks for £25")
  for tab in [first, second] {
    expect figures_and_messages(tab)[1..] == ["1926", "£55", "12", "2"]
  }
}

test "a damaged save that a move has mended is never announced" {
  set_time_limit(180s)
  first = dig_on_field_140()
  second = open_tab("/")
  cut_the_save_short(first)
  first.click("Shovel")
  third = open_tab("/")
  for tab in [first, second, third] {
    expect figures_and_messages(tab) == ["Field 140", "1926", "£70", "8", "2"]
  }

  begin_field(third, 7)
  for tab in [first, second, third] {
    expect figures_and_messages(tab) == ["Field 7", "1926", "£80", "10", "2"]
  }
}

type Step = damage | reload | move | new_field | dismiss

test "whatever two tabs do, each says that a save was lost just when it has lost a game that way" {
  set_time_limit(300s)
  var rng = random.new(each(1, 2, 3))
  tabs = [open_game(has_threats: false), open_tab("/")]
  tabs[1].set_frame_rate(4)
  var year = 1926, is_damaged = false, is_told = [false, false], losses = 0
  for count in 0..24 {
    actor = rng.below(2)
    tab = tabs[actor]
    before = figures(tab)
    step = if count % 3 == 0 { Step.damage } else { Step.all[rng.below(Step.all.size)] }
    match step {
      :damage => cut_the_save_short(tab)
      :reload => tab.reload()
      :move => go_on_to(tab, year + 10)
      :new_field => begin_field(tab, 200 + count)
      :dismiss => if is_told[actor] { tab.click("Dismiss") }
    }

    is_replaced = step == :new_field or (step == :reload and is_damaged)
    if is_damaged and is_replaced and figures(tab) != before {
      is_told[1 - actor] = true
      losses += 1
    }

    if step is :reload | :new_field | :dismiss { is_told[actor] = step == :reload and is_damaged }
    if step == :move { (year, is_told) = (year + 10, [false, false]) }
    if is_replaced { year = 1926 }
    if step != :dismiss { is_damaged = step == :damage }
    for index, one in tabs { expect one.is_visible(lost_save_message) == is_told[index] }
  }

  expect losses > 0
}

// A tab that was frozen may hear of a new dig only once it has moves.
test "whatever takes a damaged save's place, the tab says so unless that has all of its game" {
  set_time_limit(300s)
  tab = open_game([:extend_season])
  cut_the_save_short(tab)
  (newer, is_lost) = each(
    (Diary { field: 1, moves: [:extend_season], has_threats: true }, false),
    (Diary { field: 1, moves: [:extend_season, :end_season], has_threats: true }, false),
    (Diary { field: 1, has_threats: true }, true),
    (Diary { field: 1, moves: [:end_season, :extend_season], has_threats: true }, true),
    (Diary { field: 2, moves: [:extend_season], has_threats: true }, true),
  )
  hear(tab, newer)
  expect tab.is_visible(lost_save_message) == is_lost
  dig(tab, "A6", "Shovel")
  expect not tab.is_visible(lost_save_message)
}

test "a tab that couldn't save a move keeps its game when another replaces the damaged save" {
  set_time_limit(120s)
  tab = open_each_game()
  cut_the_save_short(tab)
  tab.set_storage_full(true)
  tab.click("Buy 2 weeks for £25")
  tab.set_storage_full(false)
  expect open_tab("/").is_visible(lost_save_message)
  expect figures_and_messages(tab) == ["Field 1", "1926", "£55", "12", "2"]
  expect tab.has_text(css("[role=alert]"), "couldn't be saved")
}
