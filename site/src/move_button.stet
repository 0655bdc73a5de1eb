// A button for a move, which shows what it costs, or why it can't be made.
import icons { Drawing, Icon }
import ./money { pounds }
import ./rules/game { Move }
import ./state

pub view MoveButton(move: Move, label: Str, icon: Drawing, hint: Str, on.made) {
  live refusal = state.game.refusal(move)
  live cost = "{pounds(state.game.price(move))}, {move.weeks().with_noun("week", "weeks")}"

  <button
    class="move plain"
    aria-label={label}
    aria-description="{@cost}. {@refusal?.reason else hint}"
    disabled={@refusal is not none}
    on.click={if state.play(move, state.shown) { on.made() }}
  >
    <Icon name={icon}/>
    <b>{label}</b>
    <span class="cost">{@cost}</span>
    <small>{@refusal?.reason else hint}</small>
  </button>
}
