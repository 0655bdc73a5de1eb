// What the player is asked to think about before a season ends.
import ./money { pounds }
import ./rules/game { Game }

// Returns none if the season can end without a question.
pub fn warning(game: Game) -> Text? {
  leftovers = if game.season.next() is none {
    some(century_warning(game))
  } else {
    waste_warning(game)
  }

  warnings = [strike_warning(game), leftovers].filter_map(one => one)
  if warnings.is_empty() { none } else { warnings.join(" ") }
}

fn strike_warning(game: Game) -> Text? {
  threat = try game.striking()
  count = game.threatened_spots().size
  if count == 0 { return none }
  "The {threat.title} will destroy {count.with_noun("layer", "layers")}."
}

fn century_warning(game: Game) -> Text {
  unpublished = game.publishable().size.with_noun("conclusion", "conclusions")
  tests = game.possible_readings().size.with_noun("test", "tests")
  "This ends the century. You have {unpublished} to publish, and {tests} to run."
}

fn waste_warning(game: Game) -> Text? {
  if not game.has_usable_weeks() { return none }
  weeks = game.weeks_left.with_noun("week", "weeks")
  waste = "You have {weeks} left. Money carries over, but weeks don't."
  ready = game.publishable()
  if ready.is_empty() { return waste }
  grants = pounds(ready.sum(paper => paper.grant))
  "{waste} You have {ready.size.with_noun("paper", "papers")} ready to publish, for {grants}."
}
