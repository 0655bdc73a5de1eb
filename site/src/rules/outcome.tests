import ./clues { Room }
import ./excavation { Reading }
import ./helpers { dig_down, dig_up, spot_at, spot_of, square_named, threatened_game, wait_until }

fn new_game() -> Game { Game(site.bury(1)) }

fn kitchen_floor(game: Game) -> List<Spot> {
  game.ground.site.deposits.filter(deposit => deposit.clue == :figs).map(deposit => deposit.spot)
}

test "an untouched field has everything left in it" {
  game = new_game()
  expect tally(game) == Tally { published: 0, left: 40, lost: 0 }
  expect grid.all_squares().all(square => detail(game.ground, square) == :buried)
}

test "shoveling out the coffin wins one conclusion and loses two" {
  var game = new_game()
  dig_up(edit game, :coffin, :shovel)
  expect fate(game, :burial) == :unpublished
  game.play(:publish(:burial))
  expect fate(game, :traveler) is :lost(Loss { clue: :ancestry, .. })
  expect fate(game, :plague) is :lost(Loss { clue: :plague, .. })
  expect tally(game) == Tally { published: 1, left: 37, lost: 2 }
}

test "DNA is lost in a jar that was never frozen" {
  var game = new_game()
  year = each(1996, 2006)
  wait_until(edit game, year)
  dig_up(edit game, :ancestry, :sample)
  expect (fate(game, :traveler) == :waiting) == (year == 2006)
}

test "a trace is lost only with the last square that held it" {
  var game = new_game()
  floor = kitchen_floor(game)
  dig_down(edit game, floor[1], :trowel)
  expect loss_of(game.ground, :figs) is none
  wait_until(edit game, 1956)
  dig_down(edit game, floor[0], :shovel)
  cut = Cut { technique: :shovel, year: 1956 }
  expect loss_of(game.ground, :figs) == Loss { clue: :figs, spot: floor[0], cause: :dug(cut) }
}

test "care sketches a room, the laboratory paints it, and a shovel leaves a hole in it" {
  var game = new_game()
  floor = kitchen_floor(game)
  dig_down(edit game, floor[0], :sample)
  wait_until(edit game, 1976)
  game.play(:examine(Reading { spot: floor[0], trace: :pollen }))
  expect floor.map(spot => detail(game.ground, spot.square)) == [:sketched, :sketched]
  game.play(:examine(Reading { spot: floor[0], trace: :seeds }))
  expect floor.map(spot => detail(game.ground, spot.square)) == [:painted, :painted]
  dig_down(edit game, floor[1], :shovel)
  expect floor.map(spot => detail(game.ground, spot.square)) == [:painted, :blank]
}

test "every room has a trace in its floor, so every room can be painted" (room: Room) {
  expect Clue.all.any(clue => clue.room == room and clue.layer == :villa and clue.kind is :trace(_))
}

test "a field that's left to its threats loses 25 conclusions, and the floors in their paths" {
  var game = threatened_game()
  wait_until(edit game, 2026)
  expect tally(game) == Tally { published: 0, left: 15, lost: 25, struck: 25 }
  expect fate(game, :mosaic)
    == :lost(Loss { clue: :mosaic, spot: spot_at("E2", :villa), cause: :struck(:bypass) })
  expect grid.all_squares().count(square => detail(game.ground, square) == :blank) == 15

  // The bypass took this too, but it's in no room.
  expect detail(game.ground, square_named("I3")) == :buried
}

test "a strike is blamed over its own season's digs, whichever square it took" {
  courtyard = ["E3", "F3", "G3", "E4", "F4", "G4"].map(label => spot_at(label, :ruin))
  last = each(courtyard)
  var game = threatened_game()
  wait_until(edit game, 1946)
  for spot in courtyard.filter(one => one != last) { game.play(:dig(spot, :shovel)) }
  expect fate(game, :forest) == :waiting
  game.play(:end_season)
  expect fate(game, :forest) == :lost(Loss { clue: :birch, spot: last, cause: :struck(:plow) })
}

test "protecting the last of a clue leaves its question for later" {
  is_protected = each(false, true)
  var game = threatened_game()
  wait_until(edit game, 1946)
  for label in ["E3", "F3", "G3", "E4", "F4"] { game.play(:dig(spot_at(label, :ruin), :shovel)) }
  if is_protected { game.play(:protect(square_named("G4"))) }
  wait_until(edit game, 2026)
  expect (fate(game, :forest) == :waiting) == is_protected
  expect tally(game).lost == if is_protected { 24 } else { 25 }
}

test "a dig is blamed if it took what a strike had left" {
  var game = threatened_game()
  wait_until(edit game, 2006)
  for label in ["E4", "F4", "G4"] { game.play(:dig(spot_at(label, :villa), :shovel)) }
  expect loss_of(game.ground, :roses)?.cause == :dug(Cut { technique: :shovel, year: 2006 })
}

test "a destroyed floor is drawn with its room if any of that was troweled, even afterward" {
  var game = threatened_game()
  wait_until(edit game, 2006)
  expect detail(game.ground, square_named("E3")) == :blank
  game.play(:dig(spot_at("E4", :villa), :shovel))
  expect detail(game.ground, square_named("E3")) == :blank
  game.play(:dig(spot_at("F4", :villa), :trowel))
  expect detail(game.ground, square_named("E3")) == :sketched
}
