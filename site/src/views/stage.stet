// The canvas, and the pointer on it.
import browser
import ../paint/camera { stage_width, whole_stage }
import ../paint/chalk
import ../paint/scenes
import ../rules/gesture { Gesture }
import ../rules/vector { Vector }
import ../state/planner

const finger_pixels = 16.0

pub view Stage() {
  var is_over_handle = false
  var dragging_pointer = 0

  task repaint {
    restart on planner.act, planner.current, planner.chosen

    await next_draw()
    loop {
      paint(document.element("canvas#stage"))
      await Window.wait_for(["resize"])
    }
  }

  fn is_dragging(event: PointerEvent) -> Bool {
    planner.held is not none and event.id == @dragging_pointer
  }

  fn press(event: PointerEvent) {
    if event.button != 0 or planner.held is not none { return }
    found = gesture_at(event) else return
    @dragging_pointer = event.id
    planner.grab(found)
  }

  fn hover(event: PointerEvent) {
    if planner.held is not none { return }
    found = gesture_at(event)
    @is_over_handle = found is not none
    if found is some(gesture) { planner.choose(gesture.musician) }
  }

  <div class="stage">
    <canvas
      id="stage"
      role="img"
      aria-label="Olga holds the band up on her pole, above six cushions"
      class.can-grab={@is_over_handle}
      on.pointerdown={press(event)}
      on.pointermove={
        if is_dragging(event) { planner.drag_to(point_of(event)) } else { hover(event) }
      }
      on.pointerup={if is_dragging(event) { planner.settle() }}
      on.pointercancel={if is_dragging(event) { planner.drop_draft() }}
    ></canvas>
  </div>
}

fn point_of(event: PointerEvent) -> Vector { whole_stage.point_at(event.x, event.y, event.width) }

// On a small screen, a mark is easier to hit than it looks.
fn gesture_at(event: PointerEvent) -> Gesture? {
  reach = max(chalk.mark_radius, finger_pixels * stage_width / event.width)
  Gesture.begin(planner.current, point_of(event), reach)
}

fn paint(canvas: HTMLCanvasElement) {
  scenes.paint_plan(canvas, planner.act, planner.current, planner.chosen)
}
