import ./band { Slot }
import ./pole { Pole }
import ./vector { Vector }

const gravity = 9.8

// A free fall that starts at `since` seconds.
pub data Flight { since: F64, start: Vector, velocity: Vector }

// A released musician keeps the velocity of that seat.
pub fn Flight.from_seat(pole: Pole, seat: Slot, time: F64) -> Flight {
  Flight { since: time, start: pole.seat_position(seat), velocity: pole.seat_velocity(seat) }
}

pub fn Flight.position_at(self, time: F64) -> Vector {
  seconds = time - @since
  @start.plus(@velocity.times(seconds)).minus(Vector(0.0, gravity * seconds * seconds / 2.0))
}

// When the flight comes down through a height, or none if it never does.
pub fn Flight.time_down_to(self, height: F64) -> F64? {
  squared_speed = @velocity.y.powi(2) + 2.0 * gravity * (@start.y - height)
  if squared_speed < 0.0 { return none }
  seconds = (@velocity.y + squared_speed.sqrt()) / gravity
  if seconds > 0.0 { @since + seconds } else { none }
}

pub fn Flight.time_at_floor(self) -> F64 {
  @time_down_to(0.0) else panic("every flight starts above the floor")
}
