// The line under the field, which offers the next paper or suggests what to do.
import ./papers { PublishButton }
import ./rules/game { Game }
import ./state
import ./story

pub view Advice() {
  live ready = state.game.publishable()

  <div class="advice" class.has-paper={not @ready.is_empty()} tabindex="-1">
    <p role="status">
      if @ready.first() is some(paper) { {story.answer(paper)} } else { {suggestion(state.game)} }
    </p>
    if @ready.first() is some(paper) { <PublishButton key={paper} paper={paper}/> }
  </div>
}

fn suggestion(game: Game) -> Str {
  if game.weeks_left == 0 {
    return "The weeks have run out. Buy two more, or end the season."
  }

  if game.funds < game.season.wage {
    return "The money has run out, so it's time to end the season."
  }

  if game.surveys.is_empty() {
    return "Choose a square among the pale walls, and probe around it."
  }

  if game.journal.papers.is_empty() { return "Dig down to a ■ to find something worth publishing." }
  "A shovel pays today. A jar, or a square left alone, may pay in fifty years."
}
