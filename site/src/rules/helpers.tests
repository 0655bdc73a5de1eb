import ./clues { Clue }
import ./excavation { Technique }
import ./game { Game, Move }
import ./grid { Layer, Spot, Square }
import ./journal { Journal }
import ./site { FieldNumber }
import ./surveys { Instrument, Survey }
import ./threats { Paths }

// The first spot that holds the clue.
pub fn spot_of(game: Game, clue: Clue) -> Spot {
  deposit = game.ground.site.deposits.first_where(deposit => deposit.clue == clue)
  deposit?.spot else panic("every clue is buried somewhere")
}

// Shovels down to a spot, and digs that with the technique.
pub fn dig_down(edit game: Game, spot: Spot, technique: Technique) {
  while game.ground.top_layer(spot.square) is some(layer) and layer != spot.layer {
    game.play(:dig(Spot { square: spot.square, layer }, :shovel))
  }

  game.play(:dig(spot, technique))
}

pub fn dig_up(edit game: Game, clue: Clue, technique: Technique) {
  spot = spot_of(game, clue)
  dig_down(edit game, spot, technique)
}

pub fn wait_until(edit game: Game, year: Int) {
  while game.season.year < year and not game.is_over { game.play(:end_season) }
}

pub fn threatened_game(field: FieldNumber = 1) -> Game {
  Game(site.bury(field), paths: Paths { field })
}

// The square with a label such as "D3".
pub fn square_named(label: Str) -> Square {
  grid.all_squares().first_where(square => square.label() == label) else panic("no such square")
}

pub fn spot_at(label: Str, layer: Layer) -> Spot { Spot { square: square_named(label), layer } }

// The moves that only end the seasons from one year until another.
pub fn idle(from: Int, until: Int) -> List<Move> {
  List.filled((until - from) / 10, Move.end_season)
}

// The moves that shovel away the layers above this one, and then dig it with the technique.
pub fn dig_to(label: Str, layer: Layer, technique: Technique = :shovel) -> List<Move> {
  above = Layer.all[..Int(layer)].map(upper => Move.dig(spot_at(label, upper), :shovel))
  above + [Move.dig(spot_at(label, layer), technique)]
}

pub fn survey_at(label: Str, instrument: Instrument) -> Move {
  :survey(Survey { instrument, center: square_named(label) })
}

pub fn grants_of(journal: Journal) -> Int { journal.papers.sum(paper => paper.grant) }
