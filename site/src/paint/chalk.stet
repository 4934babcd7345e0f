// The marks and sketched flights that a player plans with.
import ./pen { Pen, cream, ink }
import ../rules/band { Musician }
import ../rules/layout { Layout }
import ../rules/plan { Plan }
import ../rules/routine { Departure }
import ../rules/sketch { Sketch, sketches }
import ../rules/trip { Trip }
import ../rules/vector { Vector }

pub const mark_radius = 0.38

const arrowhead = "M0.3 0 L-0.14 0.2 V-0.2 Z"

pub fn paint(pen: Pen, layout: Layout, plan: Plan, chosen: Musician) {
  paint_spoke(pen, routine.departure_of(plan, chosen))
  drawn = sketches(layout, plan)
  for one in drawn { paint_sketch(pen, one, one.trip.musician == chosen) }

  // The crosses go under the other tips, so that none hides the ring of whoever gets the cushion.
  for one in drawn {
    if one.is_crossed_out(drawn) { paint_cross(pen, one) }
  }

  for one in drawn {
    if not one.is_crossed_out(drawn) { paint_tip(pen, one) }
  }

  for turn, trip in drawn.map(it => it.trip) {
    mark = trip.flight.start
    pen.disc(
      mark.x,
      mark.y,
      mark_radius + 0.07,
      if trip.musician == chosen { "#ffffff" } else { ink },
    )
    pen.disc(mark.x, mark.y, mark_radius, trip.musician.color)
    pen.write("{turn + 1}", mark, 0.48, ink)
  }
}

pub fn paint_last_try(pen: Pen, trips: [Trip]) {
  for trip in trips {
    color = trip.musician.color
    pen.faded(0.3, () => pen.line(trip.path(trip.touched), 0.05, color))
    paint_flag(pen, trip.position_at(trip.touched), color)
  }
}

// It stands clear of a sketch's ring on the same spot, and flies away from the nearer curtain.
fn paint_flag(pen: Pen, foot: Vector, color: Str) {
  flag = "M0 0 V0.8 L{if foot.x < 0.0 { 0.45 } else { -0.45 }} 0.62 L0 0.44"
  pen.at(foot, () => {
    pen.stroke(flag, 0.18, ink)
    pen.stroke(flag, 0.09, color)
    pen.fill(flag, color)
  })
}

// The circle that a musician is on by the time they leave. It goes behind the performers.
pub fn paint_orbit(pen: Pen, departure: Departure) {
  center = departure.pole().center
  radius = center.distance_to(departure.flight.start)
  pen.faded(0.5, () => pen.ring(center, radius, 0.045, departure.musician.color))
}

// This shows where the earlier departures will have moved the center to.
fn paint_spoke(pen: Pen, departure: Departure) {
  (center, color) = (departure.pole().center, departure.musician.color)
  pen.faded(0.5, () => pen.line([center, departure.flight.start], 0.045, color))
  pen.disc(center.x, center.y, 0.17, ink)
  pen.disc(center.x, center.y, 0.12, color)
}

// An arrow beyond each end of the pole shows which way that end will go.
pub fn paint_turning(pen: Pen) {
  for end in [0.0, 180.0] {
    arc = List.filled_by(
      13,
      i => routine.grip.plus(Vector.toward(end + F64(3 * i - 18)).times(5.1)),
    )
    pen.line(arc, 0.12, cream)
    pen.at(arc[12], () => pen.fill(arrowhead, cream), tilt: -(end + 108.0).to_radians(), size: 1.7)
  }
}

fn paint_sketch(pen: Pen, drawn: Sketch, is_chosen: Bool) {
  width = if is_chosen { 0.11 } else { 0.07 }
  pen.dashed_line(drawn.trip.path(drawn.until), width, drawn.trip.musician.color)
}

// A sketch that gets as far as the flight does ends in a ring, and any other in an arrow.
fn paint_tip(pen: Pen, drawn: Sketch) {
  (tip, color) = (drawn.trip.position_at(drawn.until), drawn.trip.musician.color)
  if drawn.is_whole() {
    pen.disc(tip.x, tip.y, 0.2, color)
    pen.disc(tip.x, tip.y, 0.1, ink)
  } else {
    heading = tip.minus(drawn.trip.position_at(drawn.until - 0.01)).degrees().to_radians()
    pen.at(tip, () => pen.fill(arrowhead, color), tilt: -heading)
  }
}

fn paint_cross(pen: Pen, drawn: Sketch) {
  cross = "M-0.36 -0.36 L0.36 0.36 M-0.36 0.36 L0.36 -0.36"
  pen.at(drawn.trip.position_at(drawn.until), () => {
    pen.stroke(cross, 0.32, ink)
    pen.stroke(cross, 0.16, drawn.trip.musician.color)
  })
}
