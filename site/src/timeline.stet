// The ten seasons, with what each one brings and where the century has got to.
import ./rules/calendar { Season }
import ./state

table novelty(season: Season) -> Str {
  :first   => "Probe"
  :second  => "Auger"
  :third   => "Pollen"
  :fourth  => "Carbon"
  :fifth   => "Magnet"
  :sixth   => "Seeds"
  :seventh => "Soil"
  :eighth  => "Radar"
  :ninth   => "Freezer"
  :tenth   => "DNA"
}

pub view Timeline() {
  <ol class="timeline" aria-label="What each decade brings">
    for season in Season.all {
      <li
        class.past={season.year < state.game.season.year}
        aria-current={if season == state.game.season { "step" } else { "false" }}
      >
        <b>{season.year}</b>
        <span>{novelty(season)}</span>
      </li>
    }
  </ol>
}
