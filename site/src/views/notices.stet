import icons { Icon }
import ../rules/words
import ../state/damage
import ../state/inbox

// What a damaged save has cost, and why a link was rejected.
pub view Notices() {
  <div id="bulletins">
    if not damage.losses.is_empty() {
      <Notice class="losses" message={words.damage(damage.losses)} on.dismiss={damage.dismiss()}/>
    }
    if inbox.fault is some(fault) {
      <Notice class="bad-link" message={words.bad_link(fault)} on.dismiss={inbox.dismiss()}/>
    }
  </div>
}

// It has a row of its own, so that it covers nothing.
view Notice(message: Str, on.dismiss, ...div) {
  // A reload scrolls back to where the player was, so this waits until that's done.
  task bring_into_view {
    restart on message

    _ = await Window.next_frame()
    Window.scroll_into_view("bulletins")
  }

  <div class="bulletin" ...>
    <p role="alert">{message}</p>
    <button class="ghost icon" aria-label="Dismiss" on.click={on.dismiss()}>
      <Icon name={icons.x}/>
    </button>
  </div>
}
