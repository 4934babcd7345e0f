// The marks and sketched flights that a player plans with.
import ./pen { Pen, ink }
import ../rules/band { Musician }
import ../rules/layout { Layout }
import ../rules/performance
import ../rules/plan { Plan }
import ../rules/routine { Departure }
import ../rules/trip { Trip }

pub const mark_radius = 0.38

pub fn paint(pen: Pen, layout: Layout, plan: Plan, chosen: Musician) {
  paint_spoke(pen, routine.departure_of(plan, chosen))
  trips = performance.follow(routine.departures(plan), layout.cushions())
  for trip in trips { paint_sketch(pen, trip, F64(layout.chalk) / 100.0, trip.musician == chosen) }
  for turn, trip in trips {
    mark = trip.flight.start
    pen.disc(
      mark.x,
      mark.y,
      mark_radius + 0.07,
      if trip.musician == chosen { "#ffffff" } else { ink },
    )
    pen.disc(mark.x, mark.y, mark_radius, trip.musician.color)
    pen.write("{turn + 1}", mark, 0.48, ink)
  }
}

pub fn paint_last_try(pen: Pen, trips: [Trip]) {
  for trip in trips {
    color = trip.musician.color
    pen.faded(0.3, () => pen.line(trip.path(trip.touched), 0.05, color))
    pen.at(
      trip.position_at(trip.touched),
      () => pen.stroke("M-0.14 -0.14 L0.14 0.14 M-0.14 0.14 L0.14 -0.14", 0.08, color),
    )
  }
}

// The circle that a musician is on by the time they leave. It goes behind the performers.
pub fn paint_orbit(pen: Pen, departure: Departure) {
  center = departure.pole().center
  radius = center.distance_to(departure.flight.start)
  pen.faded(0.5, () => pen.ring(center, radius, 0.045, departure.musician.color))
}

// This shows where the earlier departures will have moved the center to.
fn paint_spoke(pen: Pen, departure: Departure) {
  (center, color) = (departure.pole().center, departure.musician.color)
  pen.faded(0.5, () => pen.line([center, departure.flight.start], 0.045, color))
  pen.disc(center.x, center.y, 0.17, ink)
  pen.disc(center.x, center.y, 0.12, color)
}

// A sketch that gets as far as the flight does ends in a ring, and any other in an arrow.
fn paint_sketch(pen: Pen, trip: Trip, share: F64, is_chosen: Bool) {
  until =
    min(trip.touched, trip.flight.since + share * (trip.flight.time_at_floor() - trip.flight.since))
  (tip, color) = (trip.position_at(until), trip.musician.color)
  pen.dashed_line(trip.path(until), if is_chosen { 0.11 } else { 0.07 }, color)
  if until.is_near(trip.touched, 1e-9) {
    pen.disc(tip.x, tip.y, 0.2, color)
    pen.disc(tip.x, tip.y, 0.1, ink)
  } else {
    heading = tip.minus(trip.position_at(until - 0.01)).degrees().to_radians()
    pen.at(tip, () => pen.fill("M0.3 0 L-0.14 0.2 V-0.2 Z", color), tilt: -heading)
  }
}
