// How the pole moves. It always turns about its balance point, which depends on who is aboard.
import ./balance { Approved }
import ./band { Musician, Slot, band_size, seat_meters }
import ./plan { Plan }
import ./vector { Vector }

// It's a barbell, with most of its weight at the ends.
const bare_kilograms = 240
const bare_inertia = 1900.0

// The pole at one instant.
pub data Pole {
  // The point that everything circles.
  center: Vector,
  // How far along the pole that point is from the middle, where she grips it.
  offset: F64,
  // Where the end that started on the right is pointing. It keeps counting past 360.
  degrees: F64,
  degrees_a_second: F64,
}

// The point that's this many meters along the pole from its middle.
pub fn Pole.point(self, meters: F64) -> Vector {
  @center.plus(Vector.toward(@degrees).times(meters - @offset))
}

pub fn Pole.seat_position(self, seat: Slot) -> Vector { @point(seat_meters(seat)) }

pub fn Pole.seat_velocity(self, seat: Slot) -> Vector {
  radius = seat_meters(seat) - @offset
  Vector.toward(@degrees + 90.0).times(radius * @degrees_a_second.to_radians())
}

// The pole just after a departure, when `gone` musicians have left in all. Nothing jumps, but the
// center moves along the pole to the new balance point, and the pace changes.
pub fn Pole.rebalanced(self, plan: Plan, gone: Int) -> Pole {
  offset = balance_point(plan, gone)
  Pole { center: @point(offset), offset, degrees: @degrees, degrees_a_second: pace(plan, gone) }
}

pub fn balance_point(plan: Plan, gone: Int) -> F64 {
  require 0 <= gone <= band_size

  // All of the weight, hung at this point, would lean as the pole does.
  claim (result * F64(kilograms(plan, gone)) - F64(balance.lean(plan, gone))).abs() <= 1e-9
  claim result.abs() <= 7.6

  F64(balance.lean(plan, gone)) / F64(kilograms(plan, gone))
}

// In a plan that she accepts, the balance point never gets as far as the inner seats, 1.5 m out. If
// it passed one, that rider would be thrown the opposite way from where they were aimed.
pub proof fn nobody_is_thrown_backward(approved: Approved, gone: Slot) {
  claim every decimeters in band.seat_decimeters {
    10 * balance.lean(approved.plan, gone).abs() < decimeters.abs() * kilograms(approved.plan, gone)
  }
}

// In degrees a second. She keeps the same energy in the spin, so a lighter pole turns faster.
pub fn pace(plan: Plan, gone: Int) -> F64 {
  require 0 <= gone <= band_size

  // These bounds are loose. They only have to show that each wait takes some time, and ends.
  claim 10.0 <= result <= 1300.0

  F64(plan.spin) * 6.0 * (inertia(plan, 0) / inertia(plan, gone)).sqrt()
}

fn kilograms(plan: Plan, gone: Int) -> Int {
  require 0 <= gone <= band_size
  claim result == bare_kilograms + plan.seating.musicians.sum(rider => load(plan, rider, gone))
  claim bare_kilograms <= result <= 960

  riders = plan.seating.musicians.filter(musician => plan.is_aboard(musician, gone))
  bare_kilograms + riders.sum(musician => musician.kilograms)
}

spec fn load(plan: Plan, rider: Musician, gone: Int) -> Int {
  if plan.order.musicians[..gone].has(rider) { 0 } else { rider.kilograms }
}

// The moment of inertia about the balance point.
fn inertia(plan: Plan, gone: Int) -> F64 {
  require 0 <= gone <= band_size
  claim bare_inertia <= result <= 110_000.0

  offset = balance_point(plan, gone)
  var total = bare_inertia + F64(bare_kilograms) * offset.powi(2)
  for seat, musician in plan.seating.musicians {
    invariant bare_inertia <= total <= 16_000.0 + 15_000.0 * F64(seat)

    if not plan.is_aboard(musician, gone) { continue }
    total += F64(musician.kilograms) * (seat_meters(seat) - offset).powi(2)
  }

  total
}

// A stretch of the act in which nobody leaves. It begins at `since` seconds, with the pole at
// `start`.
pub data Whirl { since: F64, start: Pole, acceleration: F64 = 0.0 }

// When a steady whirl will have turned this far.
pub fn Whirl.time_to_turn(self, degrees: Int) -> F64 {
  proved require 1 <= degrees <= 360 and identical(@acceleration, 0.0)
  proved require 0.0 <= @since <= 300.0 and 10.0 <= @start.degrees_a_second <= 1300.0
  claim @since < result <= @since + 37.0
  claim if 0.0 <= @start.degrees <= 3000.0 {
    (@pole_at(result).degrees - @start.degrees - F64(degrees)).abs() <= 1e-8
  }

  @since + F64(degrees) / @start.degrees_a_second
}

pub fn Whirl.pole_at(self, time: F64) -> Pole {
  seconds = time - @since
  gain = @acceleration * seconds
  Pole {
    ..@start,
    degrees: @start.degrees + (@start.degrees_a_second + gain / 2.0) * seconds,
    degrees_a_second: @start.degrees_a_second + gain,
  }
}
