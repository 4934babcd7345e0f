import ./samples { Shuffle, lineup_of, steady_plan }

test "the first departure, worked out by hand" {
  // The wind-up takes 2 s, and the 150 degrees to the top take 1.25 s more. The balance point is
  // 15 / 670 m toward Vera, so her radius is 3.4776 m, at 2.0944 radians a second.
  first = departures(steady_plan())[0]
  expect first.musician == :fiddle and first.flight.since == 3.25
  expect first.flight.start.distance_to(Vector(0.0224, 11.4776)) < 1e-3
  expect first.flight.velocity.distance_to(Vector(7.2835, 0.0)) < 1e-3
}

test "everyone leaves in turn, at their own mark, and well above the floor" (shuffle: Shuffle) {
  var before = 0.0
  for departure in departures(shuffle.plan()) {
    arm = departure.flight.start.minus(departure.pole().center)
    mark = Vector.toward(F64(shuffle.plan().mark(departure.musician)))
    expect arm.distance_to(mark.times(arm.length())) < 1e-9
    expect departure.flight.since > before and departure.flight.start.y > 1.0
    before = departure.flight.since
  }
}

test "someone who is at their mark as the one before leaves goes round again" {
  expect degrees_until(270, 5, 270) == 360 and degrees_until(90, 0, 270) == 360
  expect degrees_until(271, 5, 630) == 1
}

test "sending the tuba first changes the flight of everyone else" {
  order = lineup_of([:tuba, :fiddle, :piccolo, :accordion, :trumpet, :drum])
  without_tuba = departures(Plan { ..steady_plan(), order })
  for turn, departure in departures(steady_plan())[..5] {
    expect departure.flight.velocity.distance_to(without_tuba[turn + 1].flight.velocity) > 0.1
  }
}

test "the bare pole comes to rest level" (shuffle: Shuffle) {
  still = winding_down(shuffle.plan(), departures(shuffle.plan())[5], 100.0)
  expect still.degrees_a_second.abs() < 1e-9 and Vector.toward(still.degrees).y.abs() < 1e-9
}
