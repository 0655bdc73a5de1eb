// Giving up this field for another, which always asks first.
import widgets/dialog
import ./lost_save
import ./rules/refusal { Refusal }
import ./rules/site { FieldNumber, parse_field }
import ./selection
import ./state

pub action start_over(chosen: FieldNumber? = none) {
  skip if running

  seen = state.shown
  fresh_start = match chosen {
    some(field) => "You'll start again in 1926, on field {field}."
    none => "You'll start again in 1926, over a different villa."
  }

  is_sure = if state.game.is_over {
    await dialog.confirm(
      "Discard this villa?",
      detail: "This villa and its report will be gone for good. {fresh_start}",
      accept: "Discard them",
      decline: "Keep them",
      is_destructive: true,
    )
  } else {
    await dialog.confirm(
      "Abandon this dig?",
      detail: fresh_start,
      accept: "Abandon it",
      decline: "Keep working",
      is_destructive: true,
    )
  }

  if is_sure and state.start_new_field(chosen, seen) {
    lost_save.note_fresh_start()
    selection.clear()
  }
}

pub view ChooseField() {
  var is_open = false

  <button class="link" on.click={@is_open = true}>"Choose a field"</button>
  if @is_open { <NumberBox on.close={@is_open = false}/> }
}

view NumberBox(on.close) {
  // This is text, since a field that's tied to a number would take a sign.
  var entry = ""
  var refused: Refusal? = none

  fn submit() {
    field = parse_field(@entry) else {
      @refused = :no_such_field
      return
    }

    if state.shown.would_undo(field) {
      @refused = :no_going_back
      return
    }

    on.close()
    start_over(chosen: field)
  }

  <dialog.Dialog class="number-box" aria-label="Choose a field" on.close={on.close()}>
    <form on.submit={submit()}>
      <h2>"Choose a field"</h2>
      <p>"Everyone who digs a field gets the same villa, and the same threats."</p>
      <label>
        "Field number, from 1 to 999"
        <input
          autofocus
          inputmode="numeric"
          autocomplete="off"
          aria-invalid={@refused is not none}
          aria-describedby="entry-refusal"
          value={edit @entry}
          on.input={@refused = none}
        />
      </label>
      if @refused is some(refusal) {
        <p id="entry-refusal" class="message" role="alert">{refusal.reason}</p>
      }
      <footer>
        <button type="button" on.click={on.close()}>"Cancel"</button>
        <button class="primary">"Dig there"</button>
      </footer>
    </form>
  </dialog.Dialog>
}
