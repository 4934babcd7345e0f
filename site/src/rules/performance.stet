// A whole act, worked out before it's shown. Playing it, slowly or not, only asks where things are
// at some time, so neither the frame rate nor a replay can change how it ends.
import ./balance { Approved }
import ./band { band_size }
import ./bandstand
import ./plan { Plan }
import ./pole { Pole }
import ./routine { Departure }
import ./trip { Trip }
import ./vector { Vector }

pub type Performance {
  approved: Approved,
  departures: List<Departure>,
  pub readonly trips: List<Trip>,
}
  // Each musician makes one trip, which starts with the velocity of their seat.
  claim @trips.size == band_size and @departures.size == band_size
  claim every turn, trip in @trips {
    trip.musician == @approved.plan.order.musicians[turn]
      and trip.musician == @departures[turn].musician
      and identical(trip.flight, @departures[turn].flight)
      and routine.keeps_seat_velocity(@approved.plan, @departures[turn])
  }
  claim no_cushion_is_shared(@trips) and nobody_is_unseated(@trips)

spec fn no_cushion_is_shared(trips: [Trip]) -> Bool {
  every i, one in trips {
    every j, other in trips {
      i == j or not one.is_seated() or one.outcome != other.outcome
    }
  }
}

// Nobody loses a cushion to someone who reached it later.
spec fn nobody_is_unseated(trips: [Trip]) -> Bool {
  every sitter in trips {
    if sitter.outcome is :seated(cushion) {
      every rival in trips {
        rival.outcome != :bumped(cushion) or sitter.touched <= rival.touched
      }
    }
  }
}

pub fn Performance.new(approved: Approved, cushions: [Vector]) -> Performance {
  departures = routine.departures(approved.plan)
  Performance { approved, trips: follow(departures, cushions), departures }
}

// Follows each departure to its end.
pub fn follow(departures: [Departure], cushions: [Vector]) -> List<Trip> {
  claim no_cushion_is_shared(result) and nobody_is_unseated(result)

  touches = departures.map(departure => bandstand.first_touch(departure.flight, cushions))
  List.filled_by(departures.size, turn => Trip {
    musician: departures[turn].musician,
    flight: departures[turn].flight,
    touched: touches[turn].time,
    outcome: bandstand.outcome(touches, turn),
  })
}

pub fn Performance.plan(self) -> Plan { @approved.plan }

pub fn Performance.pole_at(self, time: F64) -> Pole {
  if time < @departures[0].whirl.since { return routine.wind_up(@approved.plan).pole_at(time) }
  match @departures.first_where(departure => time < departure.flight.since) {
    some(next) => next.whirl.pole_at(time)
    none => routine.winding_down(@approved.plan, @departures[band_size - 1], time)
  }
}

pub fn Performance.last_landing(self) -> F64 {
  @trips.map(trip => trip.landing_time()).max() else panic("there are six trips")
}

pub fn Performance.misses(self) -> List<Trip> { @trips.filter(trip => not trip.is_seated()) }
