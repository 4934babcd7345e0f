// The canvas, and the pointer on it.
import browser
import page { Rect }
import ../paint/camera { stage_width, whole_stage }
import ../paint/chalk
import ../paint/scenes
import ../rules/gesture { Gesture, Haul }
import ../rules/layout { cushion_letter }
import ../rules/vector { Vector }
import ../rules/words
import ../state/damage
import ../state/inbox
import ../state/planner { Hold }
import ../state/theater

const finger_pixels = 16.0

// A press that took hold of something, and where the stage was in the window just then.
data Grip { pointer: Int, stage: Rect }

pub view Stage() {
  var is_over_handle = false

  // Until the pointer lets go, the canvas is pinned to the window, so that nothing else on the page
  // can move or resize it.
  var grip: Grip? = none

  // The stage shrinks while a notice is up, and may change its size as it's unpinned.
  task repaint {
    restart on planner.act,
      planner.setup,
      planner.chosen,
      theater.showing?.time,
      damage.losses,
      inbox.fault,
      @grip

    await next_draw()
    loop {
      paint(document.element("canvas#stage"))
      await Window.wait_for(["resize"])
    }
  }

  fn is_dragging(event: PointerEvent) -> Bool {
    planner.held is not none and @grip?.pointer == event.id
  }

  fn press(event: PointerEvent) {
    if event.button != 0 or planner.held is not none { return }
    found = hold_at(event) else return
    (x, y) = (event.client_x - event.x, event.client_y - event.y)
    @grip = Grip {
      pointer: event.id,
      stage: Rect { x, y, width: event.width, height: event.height },
    }

    planner.grab(found)
  }

  fn release(event: PointerEvent, end_drag: fn()) {
    if is_dragging(event) { end_drag() }
    if @grip?.pointer == event.id { @grip = none }
  }

  fn hover(event: PointerEvent) {
    if planner.held is not none { return }
    found = hold_at(event)
    @is_over_handle = found is not none
    if found is some(:musician(gesture)) { planner.choose(gesture.musician) }
  }

  <div class="stage" style.height={if @grip is some(grip) { "{grip.stage.height}px" }}>
    <canvas
      id="stage"
      role="img"
      aria-label="The ring, with Olga, her pole, the band and six cushions. The pole turns clockwise."
      class.can-grab={@is_over_handle}
      class.pinned={@grip is not none}
      style.left={if @grip is some(grip) { "{grip.stage.x}px" }}
      style.top={if @grip is some(grip) { "{grip.stage.y}px" }}
      style.width={if @grip is some(grip) { "{grip.stage.width}px" }}
      on.pointerdown={press(event)}
      on.pointermove={
        if is_dragging(event) { planner.drag_to(point_of(event)) } else { hover(event) }
      }
      on.pointerup={release(event, () => planner.let_go())}
      on.pointercancel={release(event, () => planner.drop_draft())}
      on.lostpointercapture={release(event, () => planner.let_go())}
    ></canvas>
    <div class="captions"><Caption/><Misplaced/></div>
  </div>
}

view Caption() {
  if theater.showing is some(show) {
    :replay(trip) = show.scene else return
    <p class="caption">
      <b>"Slow replay"</b>
      " {trip.musician.nickname} {words.whereabouts(show, trip)}"
    </p>
  } else if planner.refusal is some(refusal) {
    <p class="caption refusal" role="alert">
      <b>"Olga refuses."</b>
      " {words.refusal_reason(planner.current, refusal)}"
    </p>
  }
}

view Misplaced() {
  refused = planner.rebuff else return

  <p class="caption refusal" role="alert">
    <b>"{cushion_letter(refused.cushion)} can't go there."</b>
    " {refused.reason}"
  </p>
}

fn point_of(event: PointerEvent) -> Vector { whole_stage.point_at(event.x, event.y, event.width) }

fn hold_at(event: PointerEvent) -> Hold? {
  if theater.is_on { return none }

  // On a small screen, a mark or a cushion is easier to hit than it looks.
  reach = max(chalk.mark_radius, finger_pixels * stage_width / event.width)
  point = point_of(event)
  if Gesture.begin(planner.current, point, reach) is some(gesture) { return :musician(gesture) }
  if planner.act == :own { :cushion(try Haul.begin(planner.layout, point, reach)) } else { none }
}

fn paint(canvas: HTMLCanvasElement) {
  match theater.showing {
    some(show) => scenes.paint_show(canvas, show, caption_share(canvas))
    none =>
      scenes.paint_plan(canvas, planner.layout, planner.current, planner.chosen, theater.last_try)
  }
}

// How far down the picture the caption comes. On a small screen, that's a good part of it.
fn caption_share(canvas: HTMLCanvasElement) -> F64 {
  caption = document.query_selector("p.caption") else return 0.0
  picture = canvas.get_bounding_client_rect()
  (caption.get_bounding_client_rect().bottom - picture.top) / picture.height
}
