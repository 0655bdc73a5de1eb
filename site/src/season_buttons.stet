// The buttons that lengthen a season or end it.
import icons { Icon }
import widgets/dialog
import ./money { pounds }
import ./news { Arrival }
import ./rules/game { extension_weeks }
import ./season_question { warning }
import ./state

pub view SeasonButtons() {
  <footer class="season-buttons">
    // A double click would otherwise buy a second, dearer extension.
    <button
      disabled={state.game.refusal(:extend_season) is not none}
      on.click={if event.click_count <= 1 { state.play(:extend_season, state.shown) }}
    >
      "Buy {extension_weeks} weeks for {pounds(state.game.price(:extend_season))}"
    </button>
    <button class.primary={not state.game.has_usable_weeks()} on.click={end_season()}>
      if state.game.season.next() is some(next) { "On to {next.year}" } else { "See the villa" }
      <Icon name={icons.arrow_right}/>
    </button>
  </footer>
}

action end_season() {
  skip if running

  (seen, season) = (state.shown, state.game.season)
  if warning(state.game) is some(detail) {
    is_sure = await dialog.confirm(
      "End the {season.year} season?",
      detail: detail,
      accept: "End the season",
      decline: "Keep working",
    )

    if not is_sure { return }
  }

  (donated, struck) = (state.game.donated, state.game.striking())
  if not state.play(:end_season, seen) { return }
  gift = state.game.donated - donated
  if season.next() is some(next) { news.announce(Arrival { season: next, gift, struck }) }
}
