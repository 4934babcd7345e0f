import ./samples { Shuffle, lineup_of, steady_plan }

const upright = Pole {
  center: Vector(0.0, 8.0),
  offset: 0.0,
  degrees: 270.0,
  degrees_a_second: 180.0,
}

test "outer seats move faster, along the tangent" {
  expect upright.seat_position(5).distance_to(Vector(0.0, 11.5)) < 1e-9
  expect upright.seat_velocity(5).distance_to(Vector(10.9956, 0.0)) < 1e-4
  expect upright.seat_velocity(3).distance_to(Vector(4.7124, 0.0)) < 1e-4
  expect upright.seat_velocity(0).distance_to(Vector(-10.9956, 0.0)) < 1e-4
}

test "losing the tuba shifts the center away from his seat" {
  order = lineup_of([:tuba, :drum, :piccolo, :fiddle, :trumpet, :accordion])
  after = upright.rebalanced(Plan { ..steady_plan(), order }, 1)

  // That leaves a lean of 195 kilogram meters on 550 kilograms.
  expect after.center.distance_to(Vector(0.0, 8.0 + 195.0 / 550.0)) < 1e-9
}

test "the bare pole has the energy that the full one had" {
  // The band adds 2387.5 about the middle, less 15² / 670 for being off center.
  expect pace(steady_plan(), 0) == 120.0
  expect pace(steady_plan(), 6).is_near(120.0 * (4287.1642 / 1900.0).sqrt(), 1e-4)
}

test "a departure moves nobody who stays, and always quickens the pole" (
  shuffle: Shuffle,
  turn: Slot,
  seat: Slot,
) {
  before = upright.rebalanced(shuffle.plan(), turn)
  after = before.rebalanced(shuffle.plan(), turn + 1)
  expect after.seat_position(seat).distance_to(before.seat_position(seat)) < 1e-9
  expect after.degrees_a_second > before.degrees_a_second
  expect after.center != before.center
}

test "the balance point stays between the inner seats, so nobody circles backward" (
  shuffle: Shuffle,
  gone: Slot,
) {
  expect balance_point(shuffle.plan(), gone).abs() < 1.5
}

test "a whirl gathers speed evenly" {
  whirl = Whirl { since: 1.0, start: upright, acceleration: 10.0 }
  expect whirl.pole_at(3.0) == Pole { ..upright, degrees: 650.0, degrees_a_second: 200.0 }
}
