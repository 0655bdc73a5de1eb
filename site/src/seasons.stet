// The passing of the century: where it's got to, how to move on, and each decade's news.
import icons { Icon }
import widgets/dialog
import ./memory
import ./move_button { pounds }
import ./rules/calendar { Season }
import ./rules/game { Game, extension_weeks }
import ./rules/threats { Threat }
import ./state
import ./story

table novelty(season: Season) -> Str {
  :first   => "Probe"
  :second  => "Auger"
  :third   => "Pollen"
  :fourth  => "Carbon"
  :fifth   => "Magnet"
  :sixth   => "Seeds"
  :seventh => "Soil"
  :eighth  => "Radar"
  :ninth   => "Freezer"
  :tenth   => "DNA"
}

table news(season: Season) -> Str {
  :first   => "A pilot has seen walls in the wheat."
  :second  => "A geologist lends you an auger. Its thin cores show which layers are rich enough to be worth a jar, though nobody can yet say what for."
  :third   => "Botanists have learned to count the pollen in old earth. A spoonful can tell you what was in flower."
  :fourth  => "Physicists can now date a crumb of charcoal by its radiocarbon. Earlier diggers brushed such crumbs away."
  :fifth   => "The magnetometer feels iron and fired clay through the turf. At last you can tell where a trowel is needed."
  :sixth   => "Students stir earth into a drum of water, and burnt seeds float to the top. Whole meals have been hiding in the dirt."
  :seventh => "Set in resin and sliced thin, the soil itself records what was spilled, swept and trodden into a floor."
  :eighth  => "Radar on a handcart maps large and small finds across twenty-five squares in a week."
  :ninth   => "The store has a freezer. Jars that are filled from now on will keep their DNA, and in ten years someone will be able to read it."
  :tenth   => "Ancient DNA can be read from earth, if it's fresh or was frozen. This is the last season of the century."
}

pub view Timeline() {
  <ol class="timeline" aria-label="What each decade brings">
    for season in Season.all {
      <li
        class.past={season.year < state.game.season.year}
        aria-current={if season == state.game.season { "step" } else { "false" }}
      >
        <b>{season.year}</b>
        <span>{novelty(season)}</span>
      </li>
    }
  </ol>
}

pub view SeasonButtons() {
  <footer class="season-buttons">
    // A double click would otherwise buy a second, dearer extension.
    <button
      disabled={state.game.refusal(:extend_season) is not none}
      on.click={if event.click_count <= 1 { state.play(:extend_season, state.shown) }}
    >
      "Buy {extension_weeks} weeks for {pounds(state.game.price(:extend_season))}"
    </button>
    <button class.primary={not state.game.has_usable_weeks()} on.click={end_season()}>
      if state.game.season.next() is some(next) { "On to {next.year}" } else { "See the villa" }
      <Icon name={icons.arrow_right}/>
    </button>
  </footer>

  // Another tab may have ended that season.
  if @arrival.value is some(arrival) and arrival.season == state.game.season {
    <News arrival={arrival}/>
  }
}

// A season that has just begun, what the county society gave toward it, and what struck before it.
data Arrival { season: Season, gift: Int, struck: Threat? }

live arrival = memory.of_this_game<Arrival>()

fn warning(game: Game) -> Text? {
  warnings = [strike_warning(game), waste_warning(game)].filter_map(one => one)
  if warnings.is_empty() { none } else { warnings.join(" ") }
}

fn strike_warning(game: Game) -> Text? {
  threat = try game.striking()
  count = game.threatened_spots().size
  if count == 0 { return none }
  "The {threat.title} will destroy {count.with_noun("layer", "layers")}."
}

fn waste_warning(game: Game) -> Text? {
  if game.season.next() is none {
    unpublished = game.publishable().size.with_noun("conclusion", "conclusions")
    tests = game.possible_readings().size.with_noun("test", "tests")
    return "This ends the century. You have {unpublished} to publish, and {tests} to run."
  }

  if not game.has_usable_weeks() { return none }
  weeks = game.weeks_left.with_noun("week", "weeks")
  waste = "You have {weeks} left. Money carries over, but weeks don't."
  ready = game.publishable()
  if ready.is_empty() { return waste }
  grants = pounds(ready.sum(paper => paper.grant))
  "{waste} You have {ready.size.with_noun("paper", "papers")} ready to publish, for {grants}."
}

action end_season() {
  skip if running

  (seen, season) = (state.shown, state.game.season)
  if warning(state.game) is some(detail) {
    is_sure = await dialog.confirm(
      "End the {season.year} season?",
      detail: detail,
      accept: "End the season",
      decline: "Keep working",
    )

    if not is_sure { return }
  }

  (donated, struck) = (state.game.donated, state.game.striking())
  if not state.play(:end_season, seen) { return }
  gift = state.game.donated - donated
  @arrival.keep(season.next().map(next => Arrival { season: next, gift, struck }))
}

view News(arrival: Arrival) {
  live jars = state.game.ground.samples().size

  <dialog.Dialog
    class="news"
    aria-label="News of {arrival.season.year}"
    on.close={@arrival.keep(none)}
  >
    <h2>{arrival.season.year}</h2>
    <p class="lead">{news(arrival.season)}</p>
    if arrival.struck is some(threat) {
      count = state.game.ground.destroyed.count((_, cause) => cause == threat)
      <p class="threat">
        "The {threat.title} destroyed {count.with_noun("layer", "layers")} in {threat.strikes}."
      </p>
    }
    if state.game.coming() is some(threat) and state.game.paths is some(paths) {
      <p class="threat">"{story.announcement(threat, paths)} Rescue it, protect it or lose it."</p>
    }
    <dl class="figures">
      <div><dt>"Layers kept in jars"</dt><dd>{@jars}</dd></div>
      <div><dt>"Layers thrown away"</dt><dd>{state.game.ground.cuts.size - @jars}</dd></div>
      <div><dt>"A week's shoveling"</dt><dd>{pounds(arrival.season.wage)}</dd></div>
    </dl>
    if arrival.gift > 0 {
      <p class="gift">
        "The county society has collected {pounds(arrival.gift)} to keep you going."
      </p>
    }
    <button class="primary" autofocus on.click={@arrival.keep(none)}>"Begin the season"</button>
  </dialog.Dialog>
}
