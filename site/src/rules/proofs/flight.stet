part of flight

pub proof fn Flight.floor_is_met(self) {
  require @starts_in_midair() and 0.0 <= @since <= 300.0
  claim @time_down_to(0.0) is some(time) and @since < time <= @since + 10.0

  squared_speed = @velocity.y.powi(2) + 2.0 * gravity * (@start.y - 0.0)
  speed = squared_speed.sqrt()
  prove @since < @since + (@velocity.y + speed) / gravity <= @since + 10.0
}

// A bounce may start a hair under the floor, but it starts upward.
pub proof fn Flight.bounce_comes_down(self) {
  require 0.0 <= @since <= 320.0 and -0.01 <= @start.y <= 400.0 and 1.0 <= @velocity.y <= 30.0
  claim @time_down_to(0.0) is some(time) and @since < time <= 340.0

  squared_speed = @velocity.y.powi(2) + 2.0 * gravity * (@start.y - 0.0)
  prove @since < @since + (@velocity.y + squared_speed.sqrt()) / gravity <= 340.0
}

// A flight is above the floor for as long as it's falling more slowly than it will hit it.
pub proof fn Flight.stays_up(self, time: F64) {
  require @starts_in_midair() and 0.0 <= @since <= 300.0
  require @time_down_to(0.0) is some(grounded)
    and @since <= time <= grounded + 1e-6
    and time <= 320.0
  claim -0.01 <= @position_at(time).y <= 400.0

  squared_speed = @velocity.y.powi(2) + 2.0 * gravity * (@start.y - 0.0)
  prove 19.0 <= squared_speed <= 1200.0
  speed = squared_speed.sqrt()
  prove 4.0 <= speed <= 35.0
  prove speed * speed >= @velocity.y * @velocity.y + 19.0
  prove @velocity.y <= speed
  prove 0.0 <= time - @since <= 7.0
  falling = gravity * (time - @since) - @velocity.y
  prove -speed - 1e-4 <= falling <= speed + 1e-4
  prove (speed - falling) * (speed + falling) >= -0.05
  prove (2.0 * gravity * @position_at(time).y - (speed - falling) * (speed + falling)).abs() <= 1e-6
}
