// The line under the field, which offers the next paper or suggests what to do.
import ./papers { PublishButton }
import ./rules/calendar { Season }
import ./rules/game { Game }
import ./state
import ./story

pub view Advice() {
  live ready = state.game.publishable()

  <div class="advice" class.has-paper={not @ready.is_empty()} tabindex="-1">
    <p role="status">
      if @ready.first() is some(paper) { {story.answer(paper)} } else { {suggestion(state.game)} }
    </p>
    if @ready.first() is some(paper) { <PublishButton key={paper} paper={paper}/> }
  </div>
}

fn suggestion(game: Game) -> Str {
  if game.funds < game.season.wage { return "The money has run out, so it's time to move on." }
  if not game.possible_readings().is_empty() {
    return "There's a jar in the store that the laboratory can read."
  }

  if game.weeks_left == 0 {
    return "The weeks have run out. Move on, or buy more if you can afford them."
  }

  if not game.journal.papers.is_empty() { return thought(game.season) }
  if game.surveys.is_empty() {
    return "Choose a square among the pale walls, and probe around it."
  }

  "Dig down to a ■ to find something worth publishing."
}

table thought(season: Season) -> Str {
  :first   => "A shovel pays today. A jar, or a square left alone, may pay in fifty years."
  :second  => "Shelves are scarce. The auger shows which layers deserve one."
  :third   => "Pollen settles wherever things grew. Try the green patches in the wheat."
  :fourth  => "The leads among your papers say where the missing evidence was buried."
  :fifth   => "If a layer shows no ▲ and no ●, a shovel loses nothing but its plan."
  :sixth   => "Seeds fall where food was grown, stored, cooked and eaten."
  :seventh => "The best-paid questions need DNA, from earth that's still undug in 2006."
  :eighth  => "One troweled square of its villa layer is enough to draw a room."
  :ninth   => "This is the time to sample what you left for later."
  :tenth   => "Keep enough money to read your last jars."
}
