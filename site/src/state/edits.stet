// The changes that a player makes all at once, with Undo and Redo. Each settles any draft first.
import ./archive
import ./draft
import ./history { Direction }
import ./misplaced
import ./planner
import ../rules/band { Musician, Slot }
import ../rules/layout { Chalk, Spot }
import ../rules/progress { Setup }

pub live can_undo = history.can_undo(planner.act) or draft.setup != planner.settled
pub live can_redo = history.can_redo(planner.act)

pub fn move_seat(from: Slot, to: Slot) { change(it => it.plan.seating.move(from, to)) }

pub fn move_turn(from: Slot, to: Slot) { change(it => it.plan.order.move(from, to)) }

pub fn take_advice() {
  change(it => if planner.advice is some(advised) { it.plan = advised })
}

pub fn place_cushion(cushion: Slot, spot: Spot) {
  change(it => if it.layout.place(cushion, spot) is some(found) { misplaced.report(found) })
}

pub fn set_soloist(musician: Musician) { change(it => it.layout.soloist = musician) }

pub fn set_gold_cushion(cushion: Slot) { change(it => it.layout.gold_cushion = cushion) }

pub fn set_chalk(chalk: Chalk) { change(it => it.layout.chalk = chalk) }

pub fn undo() {
  draft.settle_for_undo()
  retrace(:back)
}

pub fn redo() {
  draft.settle()
  retrace(:forward)
}

fn change(make_change: fn(edit Setup)) {
  draft.settle()
  var revised = copy planner.settled
  make_change(edit revised)
  planner.save_step(revised, :counts_from(planner.settled.layout))
}

// Another window may have saved a setup that this one has yet to hear of, and that one stays.
fn retrace(direction: Direction) {
  planned = planner.act
  history.retrace(planned, direction, (expected, revised) => {
    archive.change(it => it.replace_setup(planned, expected, revised))
  })
}
