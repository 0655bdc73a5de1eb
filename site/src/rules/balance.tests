// Checks that the prices make the game's choice a real one.
import ./game { Game }
import ./helpers { grants_of }
import ./outcome { tally }
import ./players { Player, clear_the_site, dig_with_foresight, follow_the_surveys }
import ./site { FieldNumber }

fn grants_of_first_two_seasons(field: FieldNumber, player: Player) -> Int {
  var game = Game(site.bury(field))
  for move in player.moves {
    if game.season.year < 1946 { game.play(move) }
  }

  grants_of(game.journal)
}

test "shoveling pays better than troweling at first, and destroys most of the story" {
  field = each(1..=5)
  hasty = clear_the_site(field, [:shovel])
  careful = clear_the_site(field, [:trowel])
  expect grants_of_first_two_seasons(field, hasty) > grants_of_first_two_seasons(field, careful)
  expect tally(hasty.game) == outcome.Tally { published: 13, left: 0, lost: 27 }
}

test "following the surveys does well, but not for someone who waits for the best methods" {
  field = each(1..=5)
  expect tally(follow_the_surveys(field).game).published >= 25
  expect tally(follow_the_surveys(field, from_year: 1996).game).published <= 15
}

test "perfect foresight can reach every conclusion" {
  expect tally(dig_with_foresight(each(1..=5)).game).published == 40
}

fn scores(play: fn(FieldNumber) -> Player) -> List<Int> {
  fields: List<FieldNumber> = [1, 2, 3, 4, 5]
  fields.map(field => tally(play(field).game).published)
}

test "with threats, perfect foresight can still reach every conclusion" {
  expect scores(field => dig_with_foresight(field, has_threats: true)) == [40, 40, 40, 40, 40]
}

// README.md gives these scores. None of these players takes any notice of a threat.
test "threats cost most to someone who waits" {
  expect scores(field => clear_the_site(field, [:shovel], has_threats: true))
    == [13, 11, 12, 11, 11]
  expect scores(field => follow_the_surveys(field, has_threats: true)) == [26, 27, 28, 26, 28]
  expect scores(field => follow_the_surveys(field, from_year: 1996, has_threats: true))
    == [3, 4, 5, 7, 9]
}
