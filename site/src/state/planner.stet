// The act that's being planned, and the changes that a player can make to its plan.
import ../rules/acts { Act }
import ../rules/balance
import ../rules/band { Musician, Slot }
import ../rules/gesture { Gesture }
import ../rules/plan { Angle, Plan, Spin }
import ../rules/vector { Vector }

pub var act = Act.rehearsal

// The musician whose circle is drawn.
pub var chosen = Musician.fiddle

var settled = acts.opening_plan

// This is the plan partway through a drag or a slide. It's settled when that ends.
var draft: Plan? = none
pub var held: Gesture? = none

pub live current = @draft else @settled
pub live refusal = balance.find_refusal(@current)

pub fn choose(musician: Musician) { @chosen = musician }

pub fn move_seat(from: Slot, to: Slot) { change(it => it.seating.move(from, to)) }

pub fn move_turn(from: Slot, to: Slot) { change(it => it.order.move(from, to)) }

pub fn try_spin(spin: Spin) { revise(it => it.spin = spin) }

pub fn try_mark(musician: Musician, angle: Angle) {
  @chosen = musician
  revise(it => it.set_mark(musician, angle))
}

pub fn grab(gesture: Gesture) {
  settle()
  @held = gesture
  @chosen = gesture.musician
}

pub fn drag_to(point: Vector) {
  if @held is some(held) { @draft = held.applied(@settled, point) }
}

pub fn settle() {
  @settled = @current
  drop_draft()
}

pub fn drop_draft() {
  @draft = none
  @held = none
}

fn change(make_change: fn(edit Plan)) {
  revise(make_change)
  settle()
}

fn revise(make_change: fn(edit Plan)) {
  var revised = @current
  make_change(edit revised)
  @draft = revised
}
