import browser
import ../state/draft

// A slider for part of the plan. The browser moves one to wherever a finger lands, even a finger
// that's only scrolling, so a touch counts just while it's still a press.
pub view Slider(setting: Int, on.slide: Int, ...input) {
  var is_touched = false
  var is_pressed = false

  fn land(touch: TouchEvent) {
    @is_touched = true

    // This finger is stopping a page that's still gliding.
    if not touch.cancelable { @is_pressed = false }
  }

  fn listen(slider: HTMLElement) {
    slider.on_touchstart(touch => land(touch), passive: false)
    slider.on_touchend(touch => @is_touched = touch.target_touches.size > 0)
    slider.on_touchcancel(touch => @is_touched = touch.target_touches.size > 0)
  }

  <input
    type="range"
    value={setting}
    on.mount={listen(element)}
    on.pointerdown={@is_pressed = true}
    on.pointerup={
      @is_pressed = false
      if event.touch { draft.settle() }
    }
    on.pointercancel={
      @is_pressed = false
      draft.cancel()
    }
    on.input={if @is_pressed or not @is_touched { on.slide(value) }}
    on.change={draft.settle()}
    ...
  />
}
