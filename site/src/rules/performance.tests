import ./acts { fixed_acts }
import ./samples { Scatter, Shuffle, approved, low_cushions, steady_plan }

// The fixed acts' bandstands, a low one and a drawn one.
fn bandstands(scatter: Scatter) -> List<List<Vector>> {
  fixed_acts.map(act => act.first_layout().cushions()) + [low_cushions, scatter.layout().cushions()]
}

// This measures the motion that's drawn, and doesn't use the formula for a seat's velocity.
test "nobody jumps or swerves as they let go" (shuffle: Shuffle, scatter: Scatter) {
  act = Performance(shuffle.accepted(), each(bandstands(scatter)))
  for trip in act.trips {
    (seat, release) = (act.plan().seating.slot_of(trip.musician), trip.flight.since)
    before = act.pole_at(release - 1e-6).seat_position(seat)
    (at, after) = (trip.position_at(release), trip.position_at(release + 1e-6))
    expect at.minus(before).times(1e6).distance_to(after.minus(at).times(1e6)) < 1e-3
  }
}

test "everyone rides, flies and lands, on their cushion or on the floor of the tent" (
  shuffle: Shuffle,
  scatter: Scatter,
) {
  cushions = each(bandstands(scatter))
  act = Performance(shuffle.accepted(), cushions)
  for trip in act.trips {
    places = [0.0, trip.flight.since, act.last_landing()].map(time => trip.place_at(time))
    expect places == [:on_pole, :in_flight, :landed]
    end = trip.position_at(1000.0)
    if trip.outcome is :seated(cushion) {
      expect end.distance_to(cushions[cushion]) <= 0.851
        and end.y.is_near(cushions[cushion].y, 1e-9)
    } else {
      expect end.y.abs() < 1e-9 and end.x.abs() <= 12.3
    }
  }
}

test "nobody bounces off an empty cushion" (shuffle: Shuffle, scatter: Scatter) {
  act = Performance(shuffle.accepted(), each(bandstands(scatter)))
  for trip in act.trips {
    :bumped(cushion) = trip.outcome else continue
    expect act.trips.any(
      other => other.outcome == :seated(cushion) and other.place_at(trip.touched) == :landed
    )
  }
}

test "the pole never jumps, from the wind-up to the stop" {
  act = Performance(approved(steady_plan()), low_cushions)
  for tick in 0..2000 {
    (now, next) = (act.pole_at(F64(tick) / 100.0), act.pole_at(F64(tick + 1) / 100.0))
    expect now.point(3.5).distance_to(next.point(3.5)) < 0.14
  }
}

test "the pole doesn't jump as the wind-up ends, or as anyone leaves" (shuffle: Shuffle) {
  act = Performance(shuffle.accepted(), low_cushions)
  for time in act.departures.flat_map(it => [it.whirl.since, it.flight.since]) {
    (before, after) = (act.pole_at(time - 1e-9), act.pole_at(time))
    for end in [-3.5, 3.5] {
      expect before.point(end).distance_to(after.point(end)) < 1e-7
    }
  }
}

test "Vera's flight ends where the sums say" {
  // She falls 10.4776 m in 1.4623 s, at 7.2835 m/s.
  vera = follow(routine.departures(steady_plan()), low_cushions)[0]
  expect vera.outcome == :seated(5)
  expect vera.position_at(60.0).distance_to(Vector(10.673, 1.0)) < 1e-3
}
