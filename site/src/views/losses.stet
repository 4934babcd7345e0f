import icons { Icon }
import ../rules/words
import ../state/damage

// What a damaged save has cost. It has a row of its own, so that it covers nothing.
pub view Losses() {
  if damage.losses.is_empty() { return }
  <div id="losses" class="losses" on.mount={await bring_into_view()}>
    <p role="alert">{words.damage(damage.losses)}</p>
    <button class="ghost icon" aria-label="Dismiss" on.click={damage.dismiss()}>
      <Icon name={icons.x}/>
    </button>
  </div>
}

// A reload scrolls back to where the player was, so this waits until that's done.
fn bring_into_view() {
  _ = await Window.next_frame()
  Window.scroll_into_view("losses")
}
