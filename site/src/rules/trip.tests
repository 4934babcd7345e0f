import ./bandstand { tent_reach }

test "someone who bounces off a high cushion by the wall comes down inside the tent" {
  side = each(-1.0, 1.0)
  flight = Flight {
    since: 0.0,
    start: Vector(side * 1.8, 12.4),
    velocity: Vector(side * 10.0, 0.0),
  }

  trip = Trip { musician: :tuba, flight, touched: 1.0, outcome: :bumped(5) }
  expect trip.position_at(60.0).x.abs() < tent_reach
}
