import random
import test_tabs { BrowserTab, css, open_tab }
import ./helpers {
  accounts, begin_field, choose, current_year, dig, go_on_to, hear, open_each_game, open_game,
  saved_text,
}
import ./rules/diary { Diary }
import ./rules/helpers as rules { idle }

with test_tabs

test "ending a season early asks first, and the news counts what was kept and thrown away" {
  tab = open_each_game()
  choose(tab, "D3")
  for technique in ["Shovel", "Trowel and sample", "Trowel"] { tab.click(technique) }
  tab.click("On to 1936")
  expect tab.is_visible(
    "You have 5 weeks left. Money carries over, but weeks don't. You have 1 paper ready to publish, for £140."
  )
  tab.click("Keep working")
  expect current_year(tab) == "1926"

  tab.click("On to 1936")
  tab.click("End the season")
  expect tab.texts(css(".news dd")) == ["1", "2", "£6"]
  expect tab.is_visible("The county society has collected £8 to keep you going.")
  tab.click("Begin the season")
  expect current_year(tab) == "1936" and accounts(tab) == ["£48", "10", "3"]
}

test "weeks can be bought until the money runs out, and a double click buys them once" {
  tab = open_each_game()
  tab.double_click("Buy 2 weeks for £25")
  expect accounts(tab) == ["£55", "12", "2"]
  tab.click("Buy 2 weeks for £50")
  expect accounts(tab) == ["£5", "14", "2"] and tab.is_disabled("Buy 2 weeks for £75")
}

test "a double click on a spent season moves on one decade, and shows its news" {
  tab = open_each_game([:extend_season, :extend_season])
  dig(tab, "C1", "Shovel")
  tab.double_click("On to 1936")
  tab.click("Begin the season")
  expect current_year(tab) == "1936"
}

test "two tabs that end the same season move on one decade" {
  first = open_each_game()
  first.click("On to 1936")
  go_on_to(open_tab("/"), 1936)
  first.click("End the season")
  expect current_year(first) == "1936"
}

test "a question left open in one tab doesn't end a season of the field that another has begun" {
  first = open_each_game()
  first.click("On to 1936")
  second = open_tab("/")
  for step in ["New field", "Abandon it"] { second.click(step) }
  first.click("End the season")
  expect current_year(second) == "1926"
}

const gift_of_43 = "The county society has collected £43 to keep you going."

fn leave_the_news_open() -> BrowserTab {
  tab = open_game()
  for step in ["Buy 2 weeks for £25", "Buy 2 weeks for £50", "On to 1936", "End the season"] {
    tab.click(step)
  }

  expect tab.is_visible(gift_of_43) and accounts(tab)[0] == "£48"
  tab
}

test "news that was left open doesn't come back for a game that another tab has begun" {
  set_time_limit(120s)
  first = leave_the_news_open()
  second = open_tab("/")
  field = each(140, 1)
  begin_field(second, field)
  for step in ["On to 1936", "End the season"] { second.click(step) }
  expect second.is_visible(css(".news")) and second.count(css(".gift")) == 0
  expect first.count(css(".news")) == 0
  expect first.is_visible("Field {field}")
    and current_year(first) == "1936"
    and accounts(first)[0] == "£80"
}

test "the news stays open while another tab digs on in the same game" {
  set_time_limit(120s)
  first = leave_the_news_open()
  dig(open_tab("/"), "E2", "Shovel")
  expect first.is_visible(gift_of_43) and accounts(first)[0] == "£42"
}

// What another tab may do. With two fields and few moves, a new game often repeats an old one.
type Step = buy_weeks | end_season | end_the_century | begin_field_1 | begin_field_2

fn take_step(edit save: Diary, step: Step) {
  match step {
    :buy_weeks => save.moves.push(:extend_season)
    :end_season => save.moves.push(:end_season)
    :end_the_century => save.moves += idle(save.replay().season.year, 2026)
    :begin_field_1 => save = Diary { field: 1 }
    :begin_field_2 => save = Diary { field: 2 }
  }
}

test "whatever another tab does, news shows only in the game and season that this tab went on to" {
  set_time_limit(300s)
  var rng = random.new(each(1, 2))
  tab = open_game(has_threats: false)
  for _ in 0..4 {
    var save = Diary { field: 1 }
    hear(tab, save)
    for step in ["On to 1936", "End the season"] { tab.click(step) }
    take_step(edit save, :end_season)
    var is_current = true
    for count in 0..9 {
      expect tab.is_visible(css(".news")) == is_current
      step = if count % 3 == 2 { Step.end_season } else { Step.all[rng.below(Step.all.size)] }
      take_step(edit save, step)
      hear(tab, save)
      is_current = is_current and step == :buy_weeks
    }
  }
}

// In field 1, the mosaic is in E2's villa layer, and nothing is buried in A6 or B6.
test "with no money left, ending a season asks if a ready paper would pay for its weeks" {
  set_time_limit(120s)
  tab = open_each_game()
  dig(tab, "E2", "Shovel", layers: 2)
  tab.click("Buy 2 weeks for £25")
  dig(tab, "A6", "Trowel", layers: 3)
  expect accounts(tab) == ["£0", "4", "2"]
  save = saved_text(tab)
  tab.click("On to 1936")
  expect current_year(tab) == "1926"
  expect tab.is_visible(
    "You have 4 weeks left. Money carries over, but weeks don't. You have 1 paper ready to publish, for £130."
  )

  if each("decline", "agree") == "decline" {
    tab.click("Keep working")
    expect saved_text(tab) == save
    tab.click("Publish for £130")
    expect current_year(tab) == "1926" and accounts(tab) == ["£130", "4", "2"]
  } else {
    for step in ["End the season", "Begin the season"] { tab.click(step) }
    expect current_year(tab) == "1936" and accounts(tab) == ["£48", "10", "4"]
    expect tab.is_visible("Publish for £130")
  }
}

test "the question adds up the papers that are ready, and leaves out one that's published" {
  set_time_limit(120s)
  tab = open_each_game()
  dig(tab, "G6", "Shovel", layers: 2)
  for step in ["Publish for £90", "On to 1936"] { tab.click(step) }
  expect tab.is_visible("You have 8 weeks left. Money carries over, but weeks don't.")
  tab.click("Keep working")
  for square in ["E2", "F2"] { dig(tab, square, "Shovel", layers: 2) }
  tab.click("On to 1936")
  expect tab.has_text(css("dialog"), "You have 2 papers ready to publish, for £{130 + 80}.")
}

test "a season with weeks, but no money and no paper, ends without a question" {
  tab = open_each_game([:extend_season, :extend_season])
  dig(tab, "A6", "Shovel")
  expect accounts(tab) == ["£0", "13", "2"]
  for step in ["On to 1936", "Begin the season"] { tab.click(step) }
  expect current_year(tab) == "1936" and accounts(tab)[0] == "£48"
}

test "a season with money and a paper, but no weeks, ends without a question" {
  set_time_limit(120s)
  tab = open_each_game()
  dig(tab, "E2", "Shovel", layers: 2)
  dig(tab, "A6", "Trowel", layers: 3)
  dig(tab, "B6", "Trowel")
  expect accounts(tab) == ["£10", "0", "2"] and tab.is_visible("Publish for £130")
  for step in ["On to 1936", "Begin the season"] { tab.click(step) }
  expect current_year(tab) == "1936" and accounts(tab)[0] == "£48"
}

test "the timeline names what each decade brings" {
  tab = open_game()
  expect tab.texts(css(".timeline span"))
    == ["Probe", "Auger", "Pollen", "Carbon", "Magnet", "Seeds", "Soil", "Radar", "Freezer", "DNA"]
}

test "the news tells of each new method, and goes with Escape or a reload" {
  set_time_limit(120s)
  tab = open_game()
  for step in ["On to 1936", "End the season"] { tab.click(step) }
  expect tab.has_text(css(".news"), "A geologist lends you an auger.")
  tab.press("escape")
  expect tab.count(css(".news")) == 0
  for step in ["On to 1946", "End the season"] { tab.click(step) }
  expect tab.has_text(css(".news"), "Botanists have learned to count the pollen in old earth.")
  tab.reload()
  expect current_year(tab) == "1946" and accounts(tab)[..2] == ["£80", "10"]
  expect tab.count(css(".news")) == 0
}
