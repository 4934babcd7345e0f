// The slide or the drag that's under way. It shows at once, and is saved as one step when it ends.
import ./misplaced
import ./planner { TouchUp }
import ../rules/adjustment { Adjustment }
import ../rules/balance
import ../rules/drag { Drag }
import ../rules/vector { Vector }

// What the pointer has hold of on the stage. A slider has no need of this.
pub var drag: Drag? = none

// Where the slide or the drag has got to, unless that's where it began.
var reached: Adjustment? = none

// These are what the page shows, which is the open act with the draft on top.
pub live setup = if @reached is some(reached) {
  reached.applied(planner.settled)
} else {
  planner.settled
}

pub live plan = @setup.plan
pub live layout = @setup.layout
pub live refusal = balance.find_refusal(@plan)

pub fn adjust(adjustment: Adjustment) {
  // The cushion stays at its last allowed place.
  if adjustment.misplacement(planner.settled.layout) is some(found) {
    misplaced.report(found)
    return
  }

  // A slider that ends where it began sends no change event, so it mustn't leave a draft to settle.
  @reached = if adjustment.applied(planner.settled) == planner.settled { none } else { adjustment }
  misplaced.dismiss()
}

pub fn grab(begun: Drag) {
  settle()
  @drag = begun
  if begun.musician() is some(musician) { planner.choose(musician) }
}

pub fn drag_to(point: Vector) { adjust((@drag else return).adjustment_at(point)) }

// Saves a drag as the pointer lets go. If a cushion has stopped short of it, the reason stays up.
pub fn let_go() {
  // Another window may have taken its place since the pointer last moved.
  if misplaced.caption is none and @reached?.misplacement(planner.settled.layout) is some(found) {
    misplaced.report(found)
  }

  save(touch_up_of_drag())
}

// Saves whatever is under way, as a slide ends or before the player does something else.
pub fn settle() {
  save(touch_up_of_drag())
  misplaced.dismiss()
}

// The draft becomes the step that Undo takes back, so that Redo can bring it back. It earns
// nothing.
pub fn settle_for_undo() {
  save(:ruled_out)
  misplaced.dismiss()
}

// Saves nothing, and leaves no step.
pub fn cancel() {
  clear()
  misplaced.dismiss()
}

fn save(touch_up: TouchUp) {
  planner.save_step(@setup, touch_up)
  clear()
}

fn clear() {
  @drag = none
  @reached = none
}

// A drag counts from where it began, even if another window has moved that cushion since. If that
// window has taken the place, there's no layout to count from.
fn touch_up_of_drag() -> TouchUp {
  var before = copy planner.settled.layout
  some(:cushion(cushion, began_at, _)) = @drag else return :counts_from(before)
  if before.place(cushion, began_at) is none { :counts_from(before) } else { :ruled_out }
}
