// Giving up this field for another, which always asks first.
import widgets/dialog
import ./state

pub action start_over() {
  skip if running

  seen = state.shown
  fresh_start = "You'll start again in 1926, over a different villa."
  is_sure = if state.game.is_over {
    await dialog.confirm(
      "Discard this villa?",
      detail: "This villa and its report will be gone for good. {fresh_start}",
      accept: "Discard them",
      decline: "Keep them",
      is_destructive: true,
    )
  } else {
    await dialog.confirm(
      "Abandon this dig?",
      detail: fresh_start,
      accept: "Abandon it",
      decline: "Keep working",
      is_destructive: true,
    )
  }

  if is_sure { state.start_new_field(seen) }
}
