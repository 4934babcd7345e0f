// The canvas, and the pointer on it.
import browser
import page { Rect }
import ../paint/camera { stage_width, whole_stage }
import ../paint/chalk
import ../paint/scenes
import ../rules/drag { Drag }
import ../rules/layout { cushion_letter }
import ../rules/vector { Vector }
import ../rules/words
import ../state/damage
import ../state/draft
import ../state/inbox
import ../state/misplaced
import ../state/planner
import ../state/theater

const finger_pixels = 16.0

// The pointer that the stage is pinned for, and where the stage was in the window as it pressed.
data Pin { pointer: Int, stage: Rect }

pub view Stage() {
  var can_grab = false

  // From a press that begins a drag until that pointer lets go, the canvas is pinned to the window,
  // so that nothing else on the page can move or resize it. That outlasts a drag that's cut short.
  var pin: Pin? = none

  // The stage shrinks while a notice is up, and may change its size as it's unpinned.
  task repaint {
    restart on planner.act,
      draft.setup,
      planner.chosen,
      theater.showing?.time,
      damage.losses,
      inbox.fault,
      @pin

    await next_draw()
    loop {
      paint(document.element("canvas#stage"))
      await Window.wait_for(["resize"])
    }
  }

  fn is_dragging(event: PointerEvent) -> Bool {
    draft.drag is not none and @pin?.pointer == event.id
  }

  fn press(event: PointerEvent) {
    if event.button != 0 or draft.drag is not none { return }
    found = drag_at(event) else return
    (x, y) = (event.client_x - event.x, event.client_y - event.y)
    @pin = Pin { pointer: event.id, stage: Rect { x, y, width: event.width, height: event.height } }

    draft.grab(found)
  }

  fn release(event: PointerEvent, end_drag: fn()) {
    if is_dragging(event) { end_drag() }
    if @pin?.pointer == event.id { @pin = none }
  }

  fn hover(event: PointerEvent) {
    if draft.drag is not none { return }
    found = drag_at(event)
    @can_grab = found is not none
    if found?.musician() is some(musician) { planner.choose(musician) }
  }

  <div class="stage" style.height={if @pin is some(pin) { "{pin.stage.height}px" }}>
    <canvas
      id="stage"
      role="img"
      aria-label="The ring, with Olga, her pole, the band and six cushions. The pole turns clockwise."
      class.can-grab={@can_grab}
      class.pinned={@pin is not none}
      style.left={if @pin is some(pin) { "{pin.stage.x}px" }}
      style.top={if @pin is some(pin) { "{pin.stage.y}px" }}
      style.width={if @pin is some(pin) { "{pin.stage.width}px" }}
      on.pointerdown={press(event)}
      on.pointermove={
        if is_dragging(event) { draft.drag_to(point_of(event)) } else { hover(event) }
      }
      on.pointerup={release(event, () => draft.let_go())}
      on.pointercancel={release(event, () => draft.cancel())}
      on.lostpointercapture={release(event, () => draft.let_go())}
    ></canvas>
    <div class="captions"><Caption/><Misplaced/></div>
  </div>
}

view Caption() {
  if theater.showing is some(show) {
    :replay(trip) = show.scene else return
    <p class="caption">
      <b>"Slow replay"</b>
      " {trip.musician.nickname} {words.whereabouts(show, trip)}"
    </p>
  } else if draft.refusal is some(refusal) {
    <p class="caption refusal" role="alert">
      <b>"Olga refuses."</b>
      " {words.refusal_reason(draft.plan, refusal)}"
    </p>
  }
}

view Misplaced() {
  caption = misplaced.caption else return

  <p class="caption refusal" role="alert">
    <b>"{cushion_letter(caption.cushion)} can't go there."</b>
    " {caption.text}"
  </p>
}

fn point_of(event: PointerEvent) -> Vector { whole_stage.point_at(event.x, event.y, event.width) }

fn drag_at(event: PointerEvent) -> Drag? {
  if theater.is_on { return none }

  // On a small screen, a mark or a cushion is easier to hit than it looks.
  reach = max(chalk.mark_radius, finger_pixels * stage_width / event.width)
  point = point_of(event)
  if Drag.of_musician(draft.plan, point, reach) is some(found) { return found }
  if planner.act == :own { Drag.of_cushion(draft.layout, point, reach) } else { none }
}

fn paint(canvas: HTMLCanvasElement) {
  match theater.showing {
    some(show) => scenes.paint_show(canvas, show, caption_share(canvas))
    none => scenes.paint_plan(canvas, draft.layout, draft.plan, planner.chosen, theater.last_try)
  }
}

// How far down the picture the caption comes. On a small screen, that's a good part of it.
fn caption_share(canvas: HTMLCanvasElement) -> F64 {
  caption = document.query_selector("p.caption") else return 0.0
  picture = canvas.get_bounding_client_rect()
  (caption.get_bounding_client_rect().bottom - picture.top) / picture.height
}
