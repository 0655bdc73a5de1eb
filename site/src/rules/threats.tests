// On field 1 the plow takes rows 2 to 4, the gas main columns C and D, and the bypass rows 2 and 3.
import ./excavation { Reading, Technique }
import ./game { Game, Move }
import ./helpers { spot_at, square_named, survey_at, threatened_game, wait_until }
import ./refusal { Refusal }

fn corners(field: FieldNumber) -> List<Text> {
  Threat.all.map(threat => {
    squares = Paths { field }.squares(threat)
    "{squares[0].label()} to {squares[squares.size - 1].label()}"
  })
}

test "the paths go by the field's number" {
  expect corners(1) == ["A2 to I4", "C1 to D6", "A2 to I3"]
  expect corners(140) == ["A1 to I3", "B1 to C6", "A1 to I2"]
  expect corners(999) == ["A4 to I6", "G1 to H6", "A5 to I6"]
}

test "every path fits its field" (field: FieldNumber) {
  expect Threat.all.map(threat => Paths { field }.squares(threat).size) == [27, 12, 18]
}

// The claims take the years and the depths from the same table as the code does.
test "each threat is coming for two seasons, and strikes as the second ends" {
  var game = threatened_game(), seasons = List<Text>()
  while not game.is_over {
    threatened = game.threatened_spots().size
    seasons.push("{game.coming()?.title else "-"} {threatened} {game.ground.destroyed.size}")
    game.play(:end_season)
  }

  expect seasons == [
    "- 0 0", "plow 27 0", "plow 27 0", "gas main 18 27", "gas main 18 27", "- 0 45", "bypass 32 45",
    "bypass 32 45", "- 0 77", "- 0 77",
  ]
  expect game.ground.cuts.is_empty() and game.ground.finds.is_empty()
  expect Layer.all.map(layer => game.ground.destroyed.get(spot_at("D3", layer))?.name else "")
    == ["plow", "gas_main", "bypass"]
}

test "a jar that's rescued can be read, and the layer under a destroyed one is on top" {
  var game = threatened_game()
  wait_until(edit game, 1946)
  game.play(:dig(spot_at("E3", :ruin), :sample))
  game.play(:end_season)
  expect game.ground.destroyed.size == 26
  game.play(:examine(Reading { spot: spot_at("E3", :ruin), trace: :pollen }))
  expect game.play(:dig(spot_at("G2", :ruin), :shovel)) fails Refusal.destroyed
  expect game.place_name(square_named("G2")) == "Unexplored"
  game.play(:dig(spot_at("G2", :villa), :shovel))
  expect game.place_name(square_named("G2")) == "Baths"
  expect game.ground.finds.map(find => find.clue.name) == ["birch", "hypocaust"]
}

test "no survey shows anything in a destroyed layer, whether it came before or after" {
  var game = threatened_game()
  wait_until(edit game, each(1926, 1956))
  game.play(survey_at("E2", :probe))
  wait_until(edit game, 1956)
  expect game.shows(spot_at("E2", :ruin), :large) is none
  expect Layer.all.map(layer => game.signals_at(spot_at("E2", layer)).size) == [0, 1, 0]
}

test "each protection costs three weeks' wages more than the last, in whichever season" {
  var game = threatened_game()
  wait_until(edit game, 1936)
  for label in ["F2", "G2"] { game.play(:protect(square_named(label))) }
  expect (game.funds, game.weeks_left) == (80 - 18 - 36, 10)
  expect game.price(:protect(square_named("H2"))) == 54
  expect game.play(:protect(square_named("H2"))) fails Refusal.no_money
  wait_until(edit game, 1956)
  expect game.price(:protect(square_named("C1"))) == 90
}

test "a square can't be protected unless an announced threat would take a layer from it" {
  var game = threatened_game()
  expect game.play(:protect(square_named("E3"))) fails Refusal.not_threatened
  wait_until(edit game, 1946)
  game.play(:dig(spot_at("E3", :ruin), :shovel))
  game.play(:protect(square_named("F2")))

  // The gas main will cross C1, but hasn't been announced.
  for label in ["E3", "F2", "E6", "C1"] {
    expect game.play(:protect(square_named(label))) fails Refusal.not_threatened
  }
}

test "a protected square is spared by every threat, and can be surveyed but not dug until 2006" {
  var game = threatened_game()
  wait_until(edit game, 1936)
  game.play(:protect(square_named("D3")))
  game.play(survey_at("D3", :probe))
  technique = each(Technique.all)
  while game.season.year < 2006 {
    expect game.play(:dig(spot_at("D3", :ruin), technique)) fails Refusal.fenced_off
    game.play(:end_season)
  }

  for layer in Layer.all { game.play(:dig(spot_at("D3", layer), :shovel)) }
  expect game.ground.has_found(:strongbox)
}

test "a protected square's jar can be read" {
  var game = threatened_game()
  game.play(:dig(spot_at("E3", :ruin), :sample))
  wait_until(edit game, 1986)
  game.play(:protect(square_named("E3")))
  game.play(:examine(Reading { spot: spot_at("E3", :ruin), trace: :pollen }))
  expect game.ground.has_found(:birch)
}

test "a game with no threats loses nothing, and has nothing to protect" {
  var game = Game(site.bury(1))
  while not game.is_over {
    expect game.coming() is none
    expect grid.all_squares().all(square => game.refusal(:protect(square)) == :not_threatened)
    game.play(:end_season)
  }

  expect game.ground.destroyed.is_empty()
}

test "a strike destroys as many layers as were threatened, whatever was dug or protected first" (
  field: FieldNumber,
  choices: List<(Square, Bool)>,
) {
  var game = threatened_game(field)
  while not game.is_over {
    for (square, is_dug) in choices {
      layer = game.ground.top_layer(square) else continue
      move: Move = if is_dug { :dig(Spot { square, layer }, :shovel) } else { :protect(square) }
      if game.refusal(move) is none { game.play(move) }
    }

    due = if game.striking() is none { 0 } else { game.threatened_spots().size }
    before = game.ground.destroyed.size
    game.play(:end_season)
    expect game.ground.destroyed.size == before + due
  }
}
