// The news that opens a season, in the tab that ended the one before.
import widgets/dialog
import ./memory
import ./money { pounds }
import ./rules/calendar { Season }
import ./rules/threats { Threat }
import ./state
import ./story

table headline(season: Season) -> Str {
  :first   => "A pilot has seen walls in the wheat."
  :second  => "A geologist lends you an auger. Its thin cores show which layers are rich enough to be worth a jar, though nobody can yet say what for."
  :third   => "Botanists have learned to count the pollen in old earth. A spoonful can tell you what was in flower."
  :fourth  => "Physicists can now date a crumb of charcoal by its radiocarbon. Earlier diggers brushed such crumbs away."
  :fifth   => "The magnetometer feels iron and fired clay through the turf. At last you can tell where a trowel is needed."
  :sixth   => "Students stir earth into a drum of water, and burnt seeds float to the top. Whole meals have been hiding in the dirt."
  :seventh => "Set in resin and sliced thin, the soil itself records what was spilled, swept and trodden into a floor."
  :eighth  => "Radar on a handcart maps large and small finds across twenty-five squares in a week."
  :ninth   => "The store has a freezer. Jars that are filled from now on will keep their DNA, and in ten years someone will be able to read it."
  :tenth   => "Ancient DNA can be read from earth, if it's fresh or was frozen. This is the last season of the century."
}

// A season that has just begun, what the county society gave toward it, and what struck before it.
pub data Arrival { season: Season, gift: Int, struck: Threat? }

live latest = memory.of_this_game<Arrival>()

pub fn announce(arrival: Arrival) { @latest.keep(arrival) }

pub view News() {
  // Another tab may have ended that season.
  if @latest.value is some(arrival) and arrival.season == state.game.season {
    <Bulletin arrival={arrival} on.close={@latest.keep(none)}/>
  }
}

view Bulletin(arrival: Arrival, on.close) {
  live jars = state.game.ground.samples().size

  <dialog.Dialog class="news" aria-label="News of {arrival.season.year}" on.close={on.close()}>
    <h2>{arrival.season.year}</h2>
    <p class="lead">{headline(arrival.season)}</p>
    if arrival.struck is some(threat) {
      count = state.game.ground.destroyed.count((_, cause) => cause == threat)
      <p class="threat">
        "The {threat.title} destroyed {count.with_noun("layer", "layers")} in {threat.strikes}."
      </p>
    }
    if state.game.coming() is some(threat) and state.game.paths is some(paths) {
      <p class="threat">"{story.announcement(threat, paths)} Rescue it, protect it or lose it."</p>
    }
    <dl class="figures">
      <div><dt>"Layers kept in jars"</dt><dd>{@jars}</dd></div>
      <div><dt>"Layers thrown away"</dt><dd>{state.game.ground.cuts.size - @jars}</dd></div>
      <div><dt>"A week's shoveling"</dt><dd>{pounds(arrival.season.wage)}</dd></div>
    </dl>
    if arrival.gift > 0 {
      <p class="gift">
        "The county society has collected {pounds(arrival.gift)} to keep you going."
      </p>
    }
    <button class="primary" autofocus on.click={on.close()}>"Begin the season"</button>
  </dialog.Dialog>
}
