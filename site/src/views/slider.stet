import browser
import ../state/draft

// A slider for part of the plan. The browser moves one to wherever a finger lands, even a finger
// that's only scrolling, so a touch counts just while it's still a press.
pub view Slider(setting: Int, on.slide: Int, ...input) {
  // A finger is on the slider, whether it's sliding or scrolling.
  var is_touched = false

  // A pointer is down on the slider, and the browser hasn't taken it for a scroll. Once it does, it
  // cancels the pointer.
  var is_pressed = false

  // A finger that's there but no longer pressing is scrolling, so its moves are ignored. It
  // wouldn't do to ask for a press, since the keys move a slider with neither a press nor a touch.
  live is_scrolling = @is_touched and not @is_pressed

  fn land(touch: TouchEvent) {
    @is_touched = true

    // A touch that can't be canceled is joining a scroll, or stopping a page that's still gliding.
    if not touch.cancelable { @is_pressed = false }
  }

  fn listen(slider: HTMLElement) {
    // If its listeners are all passive, no touch can be canceled, and `land` would take every
    // finger for a scroll.
    slider.on_touchstart(touch => land(touch), passive: false)
    slider.on_touchend(touch => @is_touched = touch.target_touches.size > 0)
    slider.on_touchcancel(touch => @is_touched = touch.target_touches.size > 0)
  }

  <input
    type="range"
    value={setting}
    on.mount={listen(element)}
    on.pointerdown={@is_pressed = true}
    on.pointerup={
      @is_pressed = false
      if event.touch { draft.settle() }
    }
    on.pointercancel={
      @is_pressed = false
      draft.cancel()
    }
    on.input={if not @is_scrolling { on.slide(value) }}
    on.change={draft.settle()}
    ...
  />
}
