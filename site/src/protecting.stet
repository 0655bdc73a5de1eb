// Whether the chosen square is threatened or protected, and the way to protect it.
import icons
import ./move_button { MoveButton }
import ./rules/excavation { reopening_year }
import ./rules/grid { Square }
import ./state
import ./story

pub view Standing(square: Square) {
  live layers = state.game.threatened_layers(square)

  if state.game.ground.protected.has(square) {
    <p class="standing protected">
      "Protected from every threat."
      if state.game.season.year < reopening_year { " It can't be dug before {reopening_year}." }
    </p>
  } else if state.game.coming() is some(threat) and not @layers.is_empty() {
    <p class="standing threat">
      "Threatened by {story.strike(threat)}: {story.name_layers(@layers)}."
    </p>
  }
}

// It's offered all along a coming threat's path, and says why if there's nothing to lose there.
pub view ProtectButton(square: Square) {
  live is_in_path = state.game.coming_path().has(square)

  if @is_in_path and not state.game.ground.protected.has(square) {
    <div class="protection">
      <MoveButton
        move={:protect(square)}
        label="Protect"
        icon={icons.fence}
        hint="Spared by every threat, but can't be dug before {reopening_year}."
      />
    </div>
  }
}
