// What the page has to tell the player.
import icons { Icon }
import ./state

pub view Messages() {
  <div class="messages">
    if state.is_save_lost {
      <Warning on.dismiss={state.dismiss_lost_save()}>
        "Your saved game couldn't be read, so a new dig has begun."
      </Warning>
    }
  </div>
}

view Warning(children: view(), on.dismiss) {
  <div class="message" role="alert">
    <p>children()</p>
    <button class="ghost icon small" aria-label="Dismiss" on.click={on.dismiss()}>
      <Icon name={icons.x}/>
    </button>
  </div>
}
