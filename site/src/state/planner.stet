// The act that's being planned, and the changes that a player can make to its plan.
import ../rules/acts { Act }
import ../rules/balance
import ../rules/band { Musician, Slot }
import ../rules/plan { Angle, Spin }

pub var act = Act.rehearsal
pub var current = acts.opening_plan

pub live refusal = balance.find_refusal(@current)

pub fn move_seat(from: Slot, to: Slot) { @current.seating.move(from, to) }

pub fn move_turn(from: Slot, to: Slot) { @current.order.move(from, to) }

pub fn set_spin(spin: Spin) { @current.spin = spin }

pub fn set_mark(musician: Musician, angle: Angle) { @current.set_mark(musician, angle) }
