// A game that was saved before there were threats has to play out as it did. The answer here was
// recorded from the last version that had none.
import codec
import json
import random { Rng }
import sha256 { sha256 }
import ./rules/conclusions { Conclusion }
import ./rules/diary { Diary }
import ./rules/excavation { Reading, Technique }
import ./rules/game { Game, Move }
import ./rules/grid { Layer, Spot }
import ./rules/outcome
import ./rules/surveys { Instrument, Survey }
import ./story { answer, explain, question }

// Some of these are refused, as in a save that was edited.
fn careless_season(game: Game, edit rng: Rng) -> List<Move> {
  rooms = game.ground.site.plots.flat_map(plot => plot.squares)
  var moves = List<Move>()
  for _ in 0..4 {
    square = rooms[rng.below(rooms.size)]
    if rng.chance(0.3) {
      moves.push(:survey(Survey { instrument: Instrument.all[rng.below(4)], center: square }))
    }

    for layer in Layer.all[..rng.between(1, 3)] {
      moves.push(:dig(Spot { square, layer }, Technique.all[rng.below(3)]))
    }
  }

  readings = game.possible_readings().map(reading => Move.examine(reading))
  game.publishable().map(paper => Move.publish(paper)) + readings + moves + [Move.end_season]
}

fn describe(game: Game) -> List<Text> {
  var lines: List<Text> = ["{game.funds} {game.weeks_left} {game.free_shelves()}"]
  for find in game.ground.finds {
    lines.push("{find.clue.name} {find.spot.label()} {find.year}")
  }

  for square in grid.all_squares() {
    signals = Layer.all.flat_map(layer => game.signals_at(Spot { square, layer }))
    lines.push("{game.place_name(square)} {outcome.detail(game.ground, square).name}")
    lines.push(signals.map(signal => signal.name).join(" "))
  }

  lines + Conclusion.all.map(paper => match outcome.fate(game, paper) {
    :lost(loss) => explain(loss)
    :published => answer(paper)
    :unpublished => "unpublished"
    :waiting => question(paper)
  })
}

test "careless games that were saved before there were threats play out as they did" {
  set_time_limit(120s)
  var rng = random.new(1926), lines = List<Text>()
  for field in 1..=12 {
    var diary = json.decode<Diary>("\{\"field\":{field}}")
    for _ in 0..10 {
      season = careless_season(diary.replay(), edit rng)
      diary.moves.append(season)
      lines.append(describe(diary.replay()))
    }
  }

  expect codec.hex(sha256(lines.join("\n"))[..8]) == "70f3394cbf44d019"
}
