// What the page has to tell the player. Each message takes up room of its own, so that none can
// cover a square or a button.
import browser
import icons { Icon }
import notices { Notices }
import ./lost_save
import ./state

pub view Messages() {
  <div class="messages">
    if lost_save.is_showing {
      <Warning on.dismiss={lost_save.dismiss()}>
        "Your saved game couldn't be read, so a new dig has begun."
      </Warning>
    }
    if state.refused is some(refusal) {
      <Warning key={state.shown} on.dismiss={state.dismiss_refusal()}>{refusal.reason}</Warning>
    }
    // Stet's own, such as that the game couldn't be saved, would otherwise float over the page.
    for status in [false, true] {
      <Notices status={status} class="notices">
        view show(notice) { <p>{notice.text}</p><notices.Buttons notice={notice}/> }
      </Notices>
    }
  </div>
}

// On a phone, its place may have been scrolled out of the window.
pub view Message(children: view()) {
  <div class="message" role="alert" on.mount={element.scroll_into_view(block: :nearest)}>
    children()
  </div>
}

view Warning(children: view(), on.dismiss) {
  <Message>
    <p>children()</p>
    <button class="ghost icon small" aria-label="Dismiss" on.click={on.dismiss()}>
      <Icon name={icons.x}/>
    </button>
  </Message>
}
