// How a musician is posed. None of this bears on where anyone lands.
import ../rules/band { Musician, Slot }
import ../rules/pole { Pole }
import ../rules/vector { Vector }

// From a musician's chest up to the hand that holds the pole.
pub const arm_reach = 1.08

pub type Posture = hanging | tumbling | playing | dazed

// The chest is `drop` below the anchor, and the whole figure is tilted about the anchor.
pub data Figure {
  musician: Musician,
  posture: Posture,
  anchor: Vector,
  drop: F64 = arm_reach,
  tilt: F64 = 0.0,
  beat: F64 = 0.0,
}

// A rider swings outward as the pole speeds up.
pub fn Figure.riding(musician: Musician, pole: Pole, seat: Slot) -> Figure {
  anchor = pole.seat_position(seat)
  outward_pull = pole.degrees_a_second.to_radians().powi(2) * (anchor.x - pole.center.x)
  Figure { musician, posture: :hanging, anchor, tilt: 0.7 * (outward_pull / 10.0).atan() }
}
