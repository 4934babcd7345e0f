import ./plan { fastest_spin }
import ./samples { Shuffle, lineup_of, steady_plan }

test "the first departure, worked out by hand" {
  // The wind-up takes 2 s, and the 150 degrees to the top take 1.25 s more. The balance point is
  // 15 / 670 m toward Vera, so her radius is 3.4776 m, at 2.0944 radians a second.
  first = departures(steady_plan())[0]
  expect first.musician == :fiddle and first.flight.since == 3.25
  expect first.flight.start.distance_to(Vector(0.0224, 11.4776)) < 1e-3
  expect first.flight.velocity.distance_to(Vector(7.2835, 0.0)) < 1e-3
}

test "everyone leaves in turn, at their own mark, and well above the floor" (shuffle: Shuffle) {
  var before = 0.0
  for departure in departures(shuffle.plan()) {
    arm = departure.flight.start.minus(departure.pole().center)
    mark = Vector.toward(F64(shuffle.plan().mark(departure.musician)))
    expect arm.distance_to(mark.times(arm.length())) < 1e-9
    expect departure.flight.since > before and departure.flight.start.y > 1.0
    before = departure.flight.since
  }
}

test "someone who is at their mark as the one before leaves goes round again" {
  expect degrees_until(270, 5, 270) == 360 and degrees_until(90, 0, 270) == 360
  expect degrees_until(271, 5, 630) == 1
}

test "sending the tuba first changes the flight of everyone else" {
  order = lineup_of([:tuba, :fiddle, :piccolo, :accordion, :trumpet, :drum])
  without_tuba = departures(Plan { ..steady_plan(), order })
  for turn, departure in departures(steady_plan())[..5] {
    expect departure.flight.velocity.distance_to(without_tuba[turn + 1].flight.velocity) > 0.1
  }
}

test "the bare pole comes to rest level" (shuffle: Shuffle) {
  still = winding_down(shuffle.plan(), departures(shuffle.plan())[5], 100.0)
  expect still.degrees_a_second.abs() < 1e-9 and Vector.toward(still.degrees).y.abs() < 1e-9
}

fn seatings(musicians: [Musician]) -> List<List<Musician>> {
  if musicians.is_empty() { return [[]] }
  musicians.flat_map(
    first => seatings(musicians.filter(it => it != first)).map(rest => [first] + rest)
  )
}

// A bit of `gone` is set for each musician who has left.
fn has_left(gone: Int, musician: Musician) -> Bool { (gone & (1 << Int(musician))) != 0 }

// Refused plans count too, since they're sketched. The pole depends on who has left and not on
// their order, and the worst that marks can do is to put every shift of the center in one
// direction.
test "no plan at all takes a seat 6 m from her grip, or throws anyone at 16 m/s" {
  set_time_limit(120s)
  expect seatings(Musician.all).size == 720
  for seating in seatings(Musician.all) {
    plans = List.filled_by(64, gone => Plan {
      ..steady_plan(),
      seating: lineup_of(seating),
      order: lineup_of(seating.sorted_by(musician => not has_left(gone, musician))),
      spin: fastest_spin,
    })

    counts = List.filled_by(64, gone => seating.count(musician => has_left(gone, musician)))
    offsets = List.filled_by(64, gone => pole.balance_point(plans[gone], counts[gone]))
    var drifts = List.filled(64, offsets[0].abs())
    for gone in 0..64 {
      rate = pole.pace(plans[gone], counts[gone]).to_radians()
      for seat, musician in seating {
        if has_left(gone, musician) { continue }
        radius = (band.seat_meters(seat) - offsets[gone]).abs()
        expect drifts[gone] + radius < 6.0 and radius * rate < 16.0
        next = gone | (1 << Int(musician))
        drifts[next] = max(drifts[next], drifts[gone] + (offsets[next] - offsets[gone]).abs())
      }
    }
  }
}

test "a flight within those limits counts as starting in midair" {
  way = Vector(each(-1.0, 1.0), each(-1.0, 1.0))
  expect Flight {
    since: 0.0,
    start: grip.plus(way.times(6.0)),
    velocity: way.times(16.0),
  }.starts_in_midair()
}
