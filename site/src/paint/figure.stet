// How a musician is posed. None of this bears on where anyone lands.
import math { tau }
import ../rules/band { Musician, Slot }
import ../rules/performance { Performance }
import ../rules/pole { Pole }
import ../rules/trip { Trip }
import ../rules/vector { Vector }

// From a musician's chest up to the hand that holds the pole.
pub const arm_reach = 1.08

// From a cushion up to the chest of whoever sits on it.
const sitting_height = 0.48

// All of a musician, with their instrument, is drawn within `radius` of their chest.
pub table Posture | radius: F64 {
  hanging         | 1.2
  tumbling        | 1.1
  playing         | 1.1
  dazed           | 1.3
}

// The chest is `drop` below the anchor, and the whole figure is tilted about the anchor.
pub data Figure {
  musician: Musician,
  posture: Posture,
  anchor: Vector,
  drop: F64 = arm_reach,
  tilt: F64 = 0.0,
  beat: F64 = 0.0,
}

pub fn Figure.chest(self) -> Vector { @anchor.plus(Vector(@tilt.sin(), -@tilt.cos()).times(@drop)) }

// A rider swings outward as the pole speeds up.
pub fn Figure.riding(musician: Musician, pole: Pole, seat: Slot) -> Figure {
  anchor = pole.seat_position(seat)
  outward_pull = pole.degrees_a_second.to_radians().powi(2) * (anchor.x - pole.center.x)
  Figure { musician, posture: :hanging, anchor, tilt: 0.7 * (outward_pull / 10.0).atan() }
}

pub fn Figure.performing(performance: Performance, trip: Trip, time: F64) -> Figure {
  seat = performance.plan().seating.slot_of(trip.musician)
  match trip.place_at(time) {
    :on_pole => Figure.riding(trip.musician, performance.pole_at(time), seat)
    :in_flight => {
      last_pole = performance.pole_at(trip.flight.since - 1e-6)
      Figure.flying(trip, time, Figure.riding(trip.musician, last_pole, seat).tilt)
    }
    :landed => Figure.landed(trip, time)
  }
}

// A flyer turns one somersault, and comes down upright.
fn Figure.flying(trip: Trip, time: F64, first_tilt: F64) -> Figure {
  progress = eased((time - trip.flight.since) / (trip.landing_time() - trip.flight.since))
  last_tilt = -tau.copysign(trip.flight.velocity.x)
  Figure {
    musician: trip.musician,
    posture: :tumbling,
    anchor: trip.position_at(time),
    drop: arm_reach - (arm_reach + sitting_height) * progress,
    tilt: first_tilt + (last_tilt - first_tilt) * progress,
  }
}

fn Figure.landed(trip: Trip, time: F64) -> Figure {
  seconds = time - trip.landing_time()
  bounce = 0.4 * (-5.0 * seconds).exp() * (16.0 * seconds).sin()
  Figure {
    musician: trip.musician,
    posture: if trip.is_seated() { :playing } else { :dazed },
    anchor: trip.position_at(time),
    drop: bounce - sitting_height,
  }
}

// Goes from 0 to 1 as `share` does, but starts and ends gently.
pub fn eased(share: F64) -> F64 { share * share * (3.0 - 2.0 * share) }
