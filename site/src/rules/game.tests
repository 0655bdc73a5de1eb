import ./helpers { dig_up, spot_at, spot_of, square_named, survey_at, wait_until }
import ./surveys { Instrument }

fn new_game() -> Game { Game(site.bury(1)) }

test "care costs more money and more time" {
  var game = new_game()
  game.play(:dig(spot_at("A1", :ruin), :shovel))
  expect (game.funds, game.weeks_left) == (75, 9)
  game.play(:dig(spot_at("B1", :ruin), :trowel))
  expect (game.funds, game.weeks_left) == (60, 7)
  game.play(:dig(spot_at("C1", :ruin), :sample))
  expect (game.funds, game.weeks_left, game.free_shelves()) == (40, 5, 1)
}

// The claims take the prices and the calendar as they find them. Old saves depend on both, so read
// the top of saves.tests before changing these answers.
test "each season has its year, its shelves and its prices" {
  wages = [5, 6, 8, 10, 12, 15, 18, 22, 26, 30]
  shelves = [2, 4, 6, 8, 10, 13, 16, 19, 22, 25]
  wages_and_weeks: List<(Move, Int, Int)> = [
    (survey_at("B2", :probe), 2, 1),
    (survey_at("B2", :auger), 2, 1),
    (survey_at("B2", :magnetometer), 2, 1),
    (survey_at("B2", :radar), 4, 1),
    (:dig(spot_at("A1", :ruin), :shovel), 1, 1),
    (:dig(spot_at("A1", :ruin), :trowel), 3, 2),
    (:dig(spot_at("A1", :ruin), :sample), 4, 2),
    (:examine(Reading { spot: spot_at("A1", :ruin), trace: each(Trace.all) }), 1, 0),
    (:publish(:mosaic), 0, 0),
    (:extend_season, 5, 0),
    (:protect(square_named("A1")), 3, 0),
  ]
  var game = new_game()
  for decade in 0..10 {
    expect (game.season.year, game.free_shelves()) == (1926 + 10 * decade, shelves[decade])
    for (move, wage_count, weeks) in wages_and_weeks {
      expect (game.price(move), move.weeks()) == (wage_count * wages[decade], weeks)
    }

    game.play(:end_season)
  }
}

test "each instrument has its first year, its reach and its signals" {
  instruments: List<(Instrument, Int, Int, List<Signal>)> = [
    (:probe, 1926, 9, [:large]),
    (:auger, 1936, 9, [:organic]),
    (:magnetometer, 1966, 9, [:small]),
    (:radar, 1996, 25, [:large, :small]),
  ]
  (instrument, year, area, signals) = each(instruments)
  survey = survey_at("E3", instrument)
  var game = new_game()
  while game.refusal(survey) == :not_invented { game.play(:end_season) }
  expect game.season.year == year

  game.play(survey)
  for signal in Signal.all {
    checked = grid.all_squares()
      .count(square => game.shows(Spot { square, layer: :villa }, signal) is not none)
    expect checked == if signals.has(signal) { area } else { 0 }
  }
}

test "each extension of a season costs more than the last, and the last pound can be spent" {
  var game = new_game()
  game.play(:extend_season)
  game.play(:extend_season)
  expect (game.funds, game.weeks_left) == (80 - 25 - 50, 14)
  expect game.play(:extend_season) fails Refusal.no_money
  game.play(:dig(spot_at("A1", :ruin), :shovel))
  expect game.funds == 0
  game.play(:end_season)
  expect game.price(:extend_season) == 30
}

test "a season has ten weeks, and those that are left aren't carried over" {
  var game = new_game()
  game.play(:end_season)
  dig_up(edit game, :coffin, :shovel)
  game.play(:publish(:burial))
  undug = grid.all_squares().filter(square => game.ground.top_layer(square) == :ruin)
  for square in undug[..8] { game.play(:dig(Spot { square, layer: :ruin }, :shovel)) }
  expect game.play(survey_at("B2", :probe)) fails Refusal.no_time
}

test "the store fills up, and grows with the next season" {
  var game = new_game()
  dig_up(edit game, :strongbox, :sample)
  game.play(:publish(:treasure))
  game.play(:dig(spot_at("A1", :ruin), :sample))
  expect game.play(:dig(spot_at("I1", :ruin), :sample)) fails Refusal.store_full
  game.play(:end_season)
  expect game.free_shelves() == 2
}

test "a grant is paid once, even if the evidence turns up again decades later" {
  var game = new_game()
  spots =
    game.ground.site.deposits.filter(deposit => deposit.clue == :birch).map(deposit => deposit.spot)
  game.play(:dig(spots[0], :sample))
  game.play(:dig(spots[1], :sample))
  wait_until(edit game, 1946)
  expect game.play(:publish(:forest)) fails Refusal.unsupported
  game.play(:examine(Reading { spot: spots[0], trace: :pollen }))
  expect game.publishable() == [:forest]
  game.play(:publish(:forest))
  expect game.funds == 64 - 8 + 120
  wait_until(edit game, 1996)
  game.play(:examine(Reading { spot: spots[1], trace: :pollen }))
  expect game.play(:publish(:forest)) fails Refusal.already_published
}

test "a survey has to have been invented, and has to show something new" {
  var game = new_game()
  expect game.play(survey_at("B2", :auger)) fails Refusal.not_invented
  game.play(survey_at("B2", :probe))
  expect (game.funds, game.weeks_left) == (70, 9)
  expect game.play(survey_at(each("A2", "B2"), :probe)) fails Refusal.already_surveyed
  game.play(survey_at("C2", :probe))
  game.play(:end_season)
  game.play(survey_at("B2", :auger))
  expect game.ground.cuts.size == 0 and game.ground.finds.is_empty()
}

test "a probe shows large things in the nine squares that it covers, and nothing else" {
  var game = new_game()
  coffin = spot_of(game, :coffin)
  expect game.shows(coffin, :large) is none
  game.play(:survey(Survey { instrument: :probe, center: coffin.square }))
  expect game.shows(coffin, :large) == true
  expect game.shows(Spot { ..coffin, layer: :farm }, :large) == false
  expect game.shows(coffin, :organic) is none
  for square in grid.all_squares() {
    expect (game.shows(Spot { square, layer: :ruin }, :large) is none)
      == (square.steps_to(coffin.square) > 1)
  }
}

test "the society only tops up a dig that's short of money" {
  var game = new_game()
  wait_until(edit game, 1956)
  expect (game.funds, game.donated) == (80, 0)
  game.play(:end_season)
  expect (game.funds, game.donated) == (96, 16)
}

test "nothing can be done after the tenth season" (move: Move) {
  var game = new_game()
  for _ in 0..10 { game.play(:end_season) }
  expect game.play(move) fails Refusal.century_over
}

test "a jar is dated by the season that filled it, and is read by the methods of the season at hand" {
  var game = new_game()
  wait_until(edit game, 1936)
  game.play(:dig(spot_at("A1", :ruin), :sample))
  game.play(:dig(spot_at("B1", :ruin), :trowel))
  expect game.ground.cuts.values()
    == [Cut { technique: :sample, year: 1936 }, Cut { technique: :trowel, year: 1936 }]

  pollen = Reading { spot: spot_at("A1", :ruin), trace: :pollen }
  expect game.play(:examine(pollen)) fails Refusal.not_invented
  game.play(:end_season)
  expect game.possible_readings() == [pollen]
  expect game.play(:examine(Reading {
    ..pollen,
    spot: spot_at("B1", :ruin),
  })) fails Refusal.no_sample

  wait_until(edit game, 2016)
  expect game.play(:examine(Reading { ..pollen, trace: :dna })) fails Refusal.not_frozen
}
