// How much of each flight the chalk shows, and which sketches lose a race for a cushion.
import ./layout { Layout }
import ./performance
import ./plan { Plan }
import ./routine
import ./trip { Trip }

// A trip, drawn up to the time `until`.
pub data Sketch { trip: Trip, until: F64 }

// These are in the order of release.
pub fn sketches(layout: Layout, plan: Plan) -> List<Sketch> {
  share = F64(layout.chalk) / 100.0
  performance.follow(routine.departures(plan), layout.cushions()).map(trip => {
    fall = trip.flight.time_at_floor() - trip.flight.since
    Sketch { trip, until: min(trip.touched, trip.flight.since + share * fall) }
  })
}

pub fn Sketch.is_whole(self) -> Bool { @until.is_near(@trip.touched, 1e-9) }

// A sketch that stops short ends on no cushion, so a cross gives away nothing that the chalk hides.
fn Sketch.cushion(self) -> Int? {
  match @trip.outcome {
    :seated(cushion) | :bumped(cushion) if @is_whole() => cushion
    else => none
  }
}

pub fn Sketch.is_crossed_out(self, all: [Sketch]) -> Bool {
  cushion = @cushion() else return false
  first = all.filter(rival => rival.cushion() == cushion).min_by(rival => rival.trip.touched)
  first?.trip.musician != @trip.musician
}
