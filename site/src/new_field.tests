import test_tabs { BrowserTab, css, open_tab }
import ./helpers {
  accounts, begin_field, choose, current_year, dig, enter_field, figures, found, go_on_to,
  open_each_game, open_earlier_save, open_game, records, saved_text, summary, turn_to,
}
import ./rules/helpers as rules { idle }

with test_tabs

fn with_e2_shoveled() -> BrowserTab {
  tab = open_game()
  dig(tab, "E2", "Shovel")
  tab
}

test "a chosen field is named in the question, and begins in 1926 with its own villa and threats" {
  set_time_limit(120s)
  tab = with_e2_shoveled()
  enter_field(tab, "140")
  expect tab.count(css("dialog")) == 1 and tab.is_visible("Abandon this dig?")
  expect tab.is_visible("You'll start again in 1926, on field 140.")
  expect tab.is_focused("Keep working")
  tab.click("Abandon it")
  expect figures(tab) == ["Field 140", "1926", "£80", "10", "2"]
  dig(tab, "E1", "Shovel")
  expect found(tab) == ["Headless goddess"]
  expect figures(tab) == ["Field 140", "1926", "£75", "9", "2"]
  tab.reload()
  choose(tab, "E1")
  expect found(tab) == ["Headless goddess"]
  expect figures(tab) == ["Field 140", "1926", "£75", "9", "2"]
  for step in ["On to 1936", "End the season"] { tab.click(step) }
  expect tab.has_text(css(".news"), "The plow will destroy the ruin layer in rows 1 to 3,")
}

test "declining, or closing the box, keeps the dig" {
  set_time_limit(240s)
  tab = with_e2_shoveled()
  tab.click("Choose a field")
  expect tab.is_focused(css("input"))
  tab.type(css("input"), "140")
  match each("decline", "enter twice", "cancel", "escape") {
    "decline" => for step in ["Dig there", "Keep working"] { tab.click(step) }
    "enter twice" => for _ in 0..2 { tab.press("enter") }
    "cancel" => tab.click("Cancel")
    else => tab.press("escape")
  }

  expect tab.count(css("dialog")) == 0 and tab.is_focused("Choose a field")
  for _ in 0..2 {
    choose(tab, "E2")
    expect figures(tab) == ["Field 1", "1926", "£75", "9", "2"]
      and records(tab) == ["Shoveled in 1926."]
    tab.reload()
  }
}

test "an entry that's no field's number gets a reason, and can be put right" {
  set_time_limit(120s)
  tab = open_game()
  save = saved_text(tab)
  tab.click("Choose a field")
  entries: List<Text> = ["", "0", "1000", "-5", "+5", "2.5", "1e2", "12a", "1 2", "9".repeat(40)]
  for entry in entries {
    tab.type(css("input"), entry)
    expect tab.count(css(".message")) == 0
    tab.press("enter")
    expect tab.texts(css("dialog .message")) == ["Enter a number from 1 to 999, in digits alone."]
    expect tab.count(css("dialog")) == 1 and tab.value(css("input")) == entry
    expect saved_text(tab) == save
  }

  tab.type(css("input"), " 007 ")
  tab.click("Dig there")
  expect tab.is_visible("You'll start again in 1926, on field 7.")
  tab.click("Abandon it")
  dig(tab, "E1", "Shovel")
  expect tab.is_visible("Field 7") and found(tab) == ["Fallen wall painting"]
}

test "a finished villa is kept unless the player agrees to leave it for the chosen field" {
  set_time_limit(120s)
  tab = open_game(idle(1926, 2026))
  if each(false, true) { tab.click("See the dug field") }
  before = tab.screen()
  enter_field(tab, "999")
  expect tab.is_visible("Discard this villa?") and tab.is_focused("Keep them")
  expect tab.has_text(css("dialog"), "gone for good. You'll start again in 1926, on field 999.")
  tab.click("Keep them")
  expect tab.screen() == before
  enter_field(tab, "999")
  tab.click("Discard them")
  expect figures(tab) == ["Field 999", "1926", "£80", "10", "2"]
  dig(tab, "E1", "Shovel")
  expect found(tab) == ["Fallen wall painting"]
}

// Only ends the seasons, and returns the report's verdict and its totals.
fn wait_for_the_report(tab: BrowserTab) -> List<Text> {
  for year in 1936..=2016 by 10 { go_on_to(tab, year) }
  for step in ["See the villa", "End the season"] { tab.click(step) }
  summary(tab)
}

test "a field that's chosen from a game without threats has them" {
  set_time_limit(120s)
  tab = open_earlier_save(`{"field":1,"moves":["end_season"]}`)
  begin_field(tab, 140)
  tab.reload()
  expect wait_for_the_report(tab) == ["The machines got there first.", "0", "11", "29"]
}

test "the wheat keeps its secret on a chosen field that the threats mostly miss" {
  set_time_limit(120s)
  tab = open_game()
  begin_field(tab, 7)
  expect wait_for_the_report(tab) == ["The wheat keeps its secret.", "0", "27", "13"]
}

test "choosing the field that you're on doesn't put its layers back" {
  set_time_limit(120s)
  is_over = each(false, true)
  tab = if is_over { open_game(idle(1926, 2026)) } else { with_e2_shoveled() }
  save = saved_text(tab)
  enter_field(tab, "001")
  expect tab.texts(css("dialog .message"))
    == ["You're on that field, and what's been done to it can't be undone. Choose another."]
  expect tab.count(css("dialog")) == 1 and saved_text(tab) == save
}

test "the field that you're on can be chosen while its ground is untouched" {
  set_time_limit(120s)
  tab = open_game(idle(1926, 1936))
  begin_field(tab, 1)
  expect figures(tab) == ["Field 1", "1926", "£80", "10", "2"]
}

test "a new field is still picked at random after one was entered" {
  set_time_limit(120s)
  tab = open_game()
  enter_field(tab, "140")
  for step in ["Keep working", "New field"] { tab.click(step) }
  expect tab.is_visible("You'll start again in 1926, over a different villa.")
  tab.click("Abandon it")
  expect not tab.is_visible("Field 1") and not tab.is_visible("Field 140")
}

test "beginning a field clears the square and the leaf in that tab, and not in another" {
  set_time_limit(120s)
  (first, second) = (open_game(), open_tab("/"))
  for tab in [first, second] {
    choose(tab, "E2")
    turn_to(tab, "Papers")
  }

  begin_field(second, 140)
  expect second.texts(css("[role=tab][aria-selected=true]")) == ["Trench"]
  expect second.is_visible("Choose a square of the field.")
  expect first.is_visible("Field 140") and first.is_visible("0 of 40 conclusions published")
  turn_to(first, "Trench")
  expect first.is_visible("E2 · Unexplored")
}

test "abandoning a dig asks first" {
  tab = open_each_game()
  dig(tab, "D3", "Shovel")
  tab.click("New field")
  tab.click("Keep working")
  expect accounts(tab) == ["£75", "9", "2"] and tab.is_visible("Field 1")
  tab.click("New field")
  tab.click("Abandon it")
  expect accounts(tab) == ["£80", "10", "2"] and tab.is_visible("Choose a square of the field.")
}

test "after the report, a new field starts afresh" {
  tab = open_each_game(idle(1926, 2026))
  for step in ["New field", "Discard them"] { tab.click(step) }
  expect accounts(tab) == ["£80", "10", "2"] and not tab.is_visible("Field 1")
}

test "a finished villa is kept unless the player agrees to lose it" {
  set_time_limit(120s)
  button = each("Dig another", "New field")
  tab = open_each_game(idle(1926, 2026))
  save = saved_text(tab)
  tab.click(button)
  expect saved_text(tab) == save
  expect tab.has_text(css("dialog"), "This villa and its report will be gone for good.")
  expect tab.is_focused("Keep them")
  tab.click("Keep them")
  tab.reload()
  expect tab.is_visible("Field 1") and tab.is_visible("The final report, 2026")

  tab.click(button)
  tab.press("escape")
  expect tab.count(css("dialog")) == 0 and tab.is_visible("The final report, 2026")
  expect saved_text(tab) == save

  for step in [button, "Discard them"] { tab.click(step) }
  expect not tab.is_visible("Field 1") and current_year(tab) == "1926"
  expect accounts(tab) == ["£80", "10", "2"]
}
