import ./band { Slot }
import ./pole { Pole }
import ./vector { Vector }

part proofs/flight

const gravity = 9.8

// A free fall that starts at `since` seconds.
pub data Flight { since: F64, start: Vector, velocity: Vector }

// A released musician keeps the velocity of that seat.
pub fn Flight.from_seat(pole: Pole, seat: Slot, time: F64) -> Flight {
  Flight { since: time, start: pole.seat_position(seat), velocity: pole.seat_velocity(seat) }
}

// Whether it starts well clear of the floor and the walls, at a speed that a pole could give it.
pub fn Flight.starts_in_midair(self) -> Bool {
  @start.x.abs() <= 7.0
    and 1.0 <= @start.y <= 15.0
    and @velocity.x.abs() <= 30.0
    and @velocity.y.abs() <= 30.0
}

pub fn Flight.position_at(self, time: F64) -> Vector {
  seconds = time - @since
  @start.plus(@velocity.times(seconds)).minus(Vector(0.0, gravity * seconds * seconds / 2.0))
}

// When the flight comes down through a height, or none if it never does.
pub fn Flight.time_down_to(self, height: F64) -> F64? {
  claim if @starts_in_midair()
      and 0.0 <= @since <= 300.0
      and 0.0 <= height <= 15.0
      and result is some(time) {
    (@position_at(time).y - height).abs() <= 1e-6
  }

  squared_speed = @velocity.y.powi(2) + 2.0 * gravity * (@start.y - height)
  if squared_speed < 0.0 { return none }
  time = @since + (@velocity.y + squared_speed.sqrt()) / gravity
  if time > @since { time } else { none }
}

// A flight that's a centimeter above a height is found to come down through it later on.
pub proof fn Flight.what_is_up_comes_down(self, height: F64, time: F64) {
  require @starts_in_midair() and 0.0 <= @since <= 300.0 and 0.0 <= height <= 15.0
  require @since <= time <= 320.0 and @position_at(time).y >= height + 0.01
  claim @time_down_to(height) is some(later) and later > time

  squared_speed = @velocity.y.powi(2) + 2.0 * gravity * (@start.y - height)
  falling = gravity * (time - @since) - @velocity.y
  prove squared_speed >= falling * falling + 0.19
  speed = squared_speed.sqrt()
  prove @since + (@velocity.y + speed) / gravity > time
}

// When the flight would be this far to the right, if nothing stopped it.
pub fn Flight.time_across_to(self, x: F64) -> F64 {
  claim if @starts_in_midair()
      and 0.0 <= @since <= 300.0
      and x.abs() <= 15.0
      and @velocity.x.abs() >= 0.5 {
    (@position_at(result).x - x).abs() <= 1e-6
  }

  @since + (x - @start.x) / @velocity.x
}

pub fn Flight.time_at_floor(self) -> F64 {
  @time_down_to(0.0) else panic("every flight starts above the floor")
}
