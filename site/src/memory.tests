// What a tab remembers of a game goes with that game, whichever tab gives it up.
import random
import test_tabs { BrowserTab, css, open_tab, wait }
import ./helpers {
  accounts, begin_field, color_in, current_year, dig, hear, newest_save, open_each_game, open_game,
  turn_to,
}
import ./rules/diary { Diary }
import ./rules/helpers as rules { idle }

with test_tabs

const gift_of_43 = "The county society has collected £43 to keep you going."

fn leave_the_news_open() -> BrowserTab {
  tab = open_game()
  for step in ["Buy 2 weeks for £25", "Buy 2 weeks for £50", "On to 1936", "End the season"] {
    tab.click(step)
  }

  expect tab.is_visible(gift_of_43) and accounts(tab)[0] == "£48"
  tab
}

test "news that was left open doesn't come back for a game that another tab has begun" {
  set_time_limit(120s)
  first = leave_the_news_open()
  second = open_tab("/")
  field = each(140, 1)
  begin_field(second, field)
  for step in ["On to 1936", "End the season"] { second.click(step) }
  expect second.is_visible(css(".news")) and second.count(css(".gift")) == 0
  expect first.count(css(".news")) == 0
  expect first.is_visible("Field {field}")
    and current_year(first) == "1936"
    and accounts(first)[0] == "£80"
}

test "the news stays open while another tab digs on in the same game" {
  set_time_limit(120s)
  first = leave_the_news_open()
  dig(open_tab("/"), "E2", "Shovel")
  expect first.is_visible(gift_of_43) and accounts(first)[0] == "£42"
}

// What another tab may do. With two fields and few moves, a new game often repeats an old one.
type Step = buy_weeks | end_season | end_the_century | begin_field_1 | begin_field_2

fn take_step(edit save: Diary, step: Step) {
  match step {
    :buy_weeks => save.moves.push(:extend_season)
    :end_season => save.moves.push(:end_season)
    :end_the_century => save.moves += idle(save.replay().season.year, 2026)
    :begin_field_1 => save = Diary { field: 1 }
    :begin_field_2 => save = Diary { field: 2 }
  }
}

test "whatever another tab does, news shows only in the game and season that this tab went on to" {
  set_time_limit(300s)
  var rng = random.new(each(1, 2))
  tab = open_game(has_threats: false)
  for _ in 0..4 {
    var save = Diary { field: 1 }
    hear(tab, save)
    for step in ["On to 1936", "End the season"] { tab.click(step) }
    take_step(edit save, :end_season)
    var is_current = true
    for count in 0..9 {
      expect tab.is_visible(css(".news")) == is_current
      step = if count % 3 == 2 { Step.end_season } else { Step.all[rng.below(Step.all.size)] }
      take_step(edit save, step)
      hear(tab, save)
      is_current = is_current and step == :buy_weeks
    }
  }
}

test "a game that another tab has begun shows no dust or laboratory result from the last one" {
  set_time_limit(120s)
  tab = open_game(idle(1926, 1956), has_threats: false)
  dig(tab, "F3", "Trowel and sample")
  expect color_in(tab, "#dust", 600.0, 300.0).a > 0
  turn_to(tab, "Store")
  tab.click("Run 2 tests for £20")
  expect tab.count(css(".message")) == 1
  first = newest_save(tab)
  for save in [Diary { field: 1, moves: first.moves + idle(1956, 2026) }, Diary { field: 2 }] {
    hear(tab, save)
  }

  if each("dust", "result") == "dust" {
    expect color_in(tab, "#dust", 600.0, 300.0).a == 0
  } else {
    hear(tab, first)
    expect tab.count(css(".message")) == 0
  }
}

test "dust that's still rising when another tab begins a field doesn't hang over that field" {
  tab = open_each_game()
  dig(tab, "F3", "Shovel")
  expect color_in(tab, "#dust", 600.0, 300.0).a > 0
  hear(tab, Diary { field: 2 })
  wait(1s)
  expect color_in(tab, "#dust", 600.0, 300.0).a == 0
}
