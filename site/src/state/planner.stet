// The act that's being planned, and the changes that a player can make to its plan and its layout.
import ./archive
import ./history { Direction }
import ./misplaced
import ../rules/acts { Act }
import ../rules/adjustment { Adjustment }
import ../rules/balance
import ../rules/band { Musician, Slot }
import ../rules/drag { Drag }
import ../rules/layout { Chalk, Layout, Spot, Stars }
import ../rules/plan { Angle, Plan, Spin }
import ../rules/progress { Setup }
import ../rules/vector { Vector }

pub live bill = archive.saved.bill()

// Each browser tab keeps to its own act.
pub var act = archive.saved.last_act

// The musician whose circle is drawn.
pub var chosen = Musician.fiddle

pub live settled = archive.saved.setup(@act)

// This is the drag or the slide that's under way. It's settled when that ends.
var draft: Adjustment? = none
pub var drag: Drag? = none

pub live setup = if @draft is some(draft) { draft.applied(@settled) } else { @settled }
pub live current = @setup.plan
pub live layout = @setup.layout
pub live refusal = balance.find_refusal(@current)
pub live can_undo = history.can_undo(@act) or @setup != @settled
pub live can_redo = history.can_redo(@act)

// This waits for a drag to end, since the messages that follow it change the page's height.
pub live known_win = archive.saved.known_win(@act, @settled.layout)
live advice = @known_win.map(won => won.advice_for(@settled.plan))
pub live follows_advice = @advice == @settled.plan

pub fn open(next: Act) {
  settle()
  @act = next
  archive.change(it => it.last_act = next)
}

pub fn best_stars(of: Act) -> Stars {
  if of == @act { archive.saved.stars_in(of, @layout) } else { archive.saved.stars(of) }
}

pub fn choose(musician: Musician) { @chosen = musician }

pub fn move_seat(from: Slot, to: Slot) { change(it => it.plan.seating.move(from, to)) }

pub fn move_turn(from: Slot, to: Slot) { change(it => it.plan.order.move(from, to)) }

pub fn try_spin(spin: Spin) { adjust(:spin(spin)) }

pub fn try_mark(musician: Musician, angle: Angle) {
  @chosen = musician
  adjust(:mark(musician, angle))
}

pub fn take_advice() {
  settle()
  save_as_step(Setup { ..@settled, plan: @advice else return })
}

pub fn place_cushion(cushion: Slot, spot: Spot) {
  change(it => if it.layout.place(cushion, spot) is some(found) { misplaced.report(found) })
}

pub fn set_soloist(musician: Musician) { change(it => it.layout.soloist = musician) }

pub fn set_gold_cushion(cushion: Slot) { change(it => it.layout.gold_cushion = cushion) }

pub fn set_chalk(chalk: Chalk) { change(it => it.layout.chalk = chalk) }

// A drag that's under way is the step that's undone, so it's settled first, and as no touch-up.
pub fn step_back() {
  save_as_step(@setup)
  drop_draft()
  retrace(:back)
}

pub fn step_forward() { retrace(:forward) }

pub fn grab(begun: Drag) {
  settle()
  @drag = begun
  if begun.musician() is some(musician) { @chosen = musician }
}

pub fn drag_to(point: Vector) { adjust((@drag else return).adjustment_at(point)) }

// If a cushion has stopped short of where it was let go, the reason stays up.
pub fn let_go() {
  // Another window may have taken its place since the pointer last moved.
  if misplaced.caption is none and @draft?.misplacement(@settled.layout) is some(found) {
    misplaced.report(found)
  }

  save_draft()
}

pub fn settle() {
  save_draft()
  misplaced.dismiss()
}

pub fn drop_draft() {
  clear_draft()
  misplaced.dismiss()
}

fn save_draft() {
  save_as_step(@setup, edited_from: layout_before_drag())
  clear_draft()
}

fn clear_draft() {
  @draft = none
  @drag = none
}

// A change of layout is only tried as a touch-up if it says which layout it counts from.
fn save_as_step(revised: Setup, edited_from: Layout? = none) {
  if revised == @settled { return }
  (planned, before) = (@act, @settled)
  archive.change(it => {
    it.revise(planned, before, revised)
    if planned == :own and revised.layout != before.layout and edited_from is some(from) {
      it.touch_up(from, revised.layout)
    }
  })

  history.record(planned, before, revised)

  // The save may have brought another tab's change to light.
  history.forget_stale(archive.saved)
}

// Another window may have saved a setup that this one has yet to hear of, and that one stays.
fn retrace(direction: Direction) {
  settle()
  planned = @act
  history.retrace(planned, direction, (expected, revised) => {
    archive.change(it => it.replace_setup(planned, expected, revised))
  })
}

fn change(make_change: fn(edit Setup)) {
  settle()
  var revised = copy @settled
  make_change(edit revised)
  save_as_step(revised, edited_from: @settled.layout)
}

// A drag counts from where it began, even if another browser tab has moved that cushion since.
fn layout_before_drag() -> Layout? {
  var before = copy @settled.layout
  some(:cushion(cushion, began_at, _)) = @drag else return before
  if before.place(cushion, began_at) is none { before } else { none }
}

fn adjust(adjustment: Adjustment) {
  // The draft is left as it was, with the cushion at its last allowed place.
  if adjustment.misplacement(@settled.layout) is some(found) {
    misplaced.report(found)
    return
  }

  // A slider that ends where it began sends no change event, so it mustn't leave a draft to settle.
  @draft = if adjustment.applied(@settled) == @settled { none } else { adjustment }
  misplaced.dismiss()
}
