const lob = Flight { since: 10.0, start: Vector(1.0, 5.0), velocity: Vector(3.0, 9.8) }

expect lob.position_at(11.0).distance_to(Vector(4.0, 9.9)) < 1e-9

test "only the way down counts" {
  expect lob.time_down_to(5.0) is some(time) and time.is_near(12.0, 1e-9)
  expect lob.time_down_to(8.675) is some(later) and later.is_near(11.5, 1e-9)
}

test "a flight doesn't come down through a height that it never reaches" {
  expect lob.time_down_to(10.0) is none
  expect Flight { ..lob, velocity: Vector(0.0, -9.8) }.time_down_to(6.0) is none
}

test "a height that's too close to take any time isn't met at the moment of release" {
  expect Flight { ..lob, velocity: Vector(0.0, -9.8) }.time_down_to(5.0 - 4e-15) != lob.since
}
