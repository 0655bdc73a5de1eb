import ./grid { Square }
import ./helpers { dig_up, spot_of, wait_until }
import ./surveys { Instrument }

fn new_game() -> Game { Game(site.bury(1)) }

fn topsoil(column: grid.Column, row: grid.Row = 0) -> Spot {
  Spot { square: Square { column, row }, layer: :ruin }
}

fn survey_at(instrument: Instrument, column: grid.Column) -> Move {
  :survey(Survey { instrument, center: Square { column, row: 1 } })
}

test "care costs more money and more time" {
  var game = new_game()
  game.play(:dig(topsoil(0), :shovel))
  expect (game.funds, game.weeks_left) == (55, 11)
  game.play(:dig(topsoil(1), :trowel))
  expect (game.funds, game.weeks_left) == (40, 9)
  game.play(:dig(topsoil(2), :sample))
  expect (game.funds, game.weeks_left, game.free_shelves()) == (15, 7, 1)
  expect game.play(:dig(topsoil(3), :sample)) fails Refusal.no_money
  game.play(:dig(topsoil(3), :trowel))
  expect game.funds == 0
}

test "a season has twelve weeks, and those that are left aren't carried over" {
  var game = new_game()
  game.play(:end_season)
  dig_up(edit game, :coffin, :shovel)
  game.play(:publish(:burial))
  undug = grid.all_squares().filter(square => game.ground.top_layer(square) == :ruin)
  for square in undug[..10] { game.play(:dig(Spot { square, layer: :ruin }, :shovel)) }
  expect game.play(survey_at(:probe, 1)) fails Refusal.no_time
}

test "the store fills up, and grows with the next season" {
  var game = new_game()
  dig_up(edit game, :strongbox, :sample)
  game.play(:publish(:treasure))
  game.play(:dig(topsoil(0), :sample))
  expect game.play(:dig(topsoil(8), :sample)) fails Refusal.store_full
  game.play(:end_season)
  expect game.free_shelves() == 2
}

test "a grant is paid once, even if the evidence turns up again decades later" {
  var game = new_game()
  spots =
    game.ground.site.deposits.filter(deposit => deposit.clue == :birch).map(deposit => deposit.spot)
  game.play(:dig(spots[0], :sample))
  game.play(:dig(spots[1], :sample))
  wait_until(edit game, 1946)
  expect game.play(:publish(:forest)) fails Refusal.unsupported
  game.play(:examine(Reading { spot: spots[0], trace: :pollen }))
  expect game.publishable() == [:forest]
  game.play(:publish(:forest))
  expect game.funds == 48 - 8 + 120
  wait_until(edit game, 1996)
  game.play(:examine(Reading { spot: spots[1], trace: :pollen }))
  expect game.play(:publish(:forest)) fails Refusal.already_published
}

test "a survey has to have been invented, and has to show something new" {
  var game = new_game()
  expect game.play(survey_at(:auger, 1)) fails Refusal.not_invented
  game.play(survey_at(:probe, 1))
  expect (game.funds, game.weeks_left) == (50, 11)
  expect game.play(survey_at(:probe, each(0, 1))) fails Refusal.already_surveyed
  game.play(survey_at(:probe, 2))
  game.play(:end_season)
  game.play(survey_at(:auger, 1))
  expect game.ground.cuts.size == 0 and game.ground.finds.is_empty()
}

test "the society only tops up a dig that's short of money" {
  var game = new_game()
  wait_until(edit game, 1956)
  expect (game.funds, game.donated) == (60, 0)
  game.play(:end_season)
  expect (game.funds, game.donated) == (72, 12)
}

test "nothing can be done after the tenth season" (move: Move) {
  var game = new_game()
  for _ in 0..10 { game.play(:end_season) }
  expect game.play(move) fails Refusal.century_over
}
