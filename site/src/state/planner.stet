// The act that's being planned, and the changes that a player can make to its plan.
import storage
import ../rules/acts { Act, Stars }
import ../rules/balance
import ../rules/band { Musician, Slot }
import ../rules/gesture { Gesture }
import ../rules/plan { Angle, Plan, Spin }
import ../rules/progress { Progress }
import ../rules/vector { Vector }

live saved = storage.slot("progress", Progress {})

// Each browser tab keeps to its own act.
pub var act = @saved.value.last_act

// The musician whose circle is drawn.
pub var chosen = Musician.fiddle

live settled = @saved.value.plan(@act)

// This is the plan partway through a drag or a slide. It's settled when that ends.
var draft: Plan? = none
pub var held: Gesture? = none

pub live current = @draft else @settled
pub live refusal = balance.find_refusal(@current)

pub fn open(next: Act) {
  settle()
  @act = next
  @saved.change(it => it.last_act = next)
}

pub fn best_stars(of: Act) -> Stars { @saved.value.stars(of) }

pub fn award(performed: Act, stars: Stars) { @saved.change(it => it.award(performed, stars)) }

pub fn choose(musician: Musician) { @chosen = musician }

pub fn move_seat(from: Slot, to: Slot) { change(it => it.seating.move(from, to)) }

pub fn move_turn(from: Slot, to: Slot) { change(it => it.order.move(from, to)) }

pub fn try_spin(spin: Spin) { revise(it => it.spin = spin) }

pub fn try_mark(musician: Musician, angle: Angle) {
  @chosen = musician
  revise(it => it.set_mark(musician, angle))
}

pub fn grab(gesture: Gesture) {
  settle()
  @held = gesture
  @chosen = gesture.musician
}

pub fn drag_to(point: Vector) {
  if @held is some(held) { @draft = held.applied(@settled, point) }
}

pub fn settle() {
  if @current != @settled { save(@current) }
  drop_draft()
}

pub fn drop_draft() {
  @draft = none
  @held = none
}

fn save(revised: Plan) {
  planned = @act
  @saved.change(it => it.plans[planned] = revised)
}

fn change(make_change: fn(edit Plan)) {
  revise(make_change)
  settle()
}

fn revise(make_change: fn(edit Plan)) {
  var revised = @current
  make_change(edit revised)
  @draft = revised
}
