// A whole act, worked out before it's shown. Playing it, slowly or not, only asks where things are
// at some time, so neither the frame rate nor a replay can change how it ends.
import ./balance { Approved }
import ./band { Slot, band_size }
import ./bandstand { Touch }
import ./plan { Plan }
import ./pole { Pole }
import ./routine { Departure }
import ./trip { Trip }
import ./vector { Vector }

part proofs/performance

pub type Performance {
  approved: Approved,
  pub readonly cushions: List<Vector>,
  departures: List<Departure>,
  pub readonly trips: List<Trip>,
}
  // Each musician makes one trip, which starts at their mark with the velocity of their seat.
  claim @trips.size == band_size and @departures.size == band_size
  claim every turn, trip in @trips {
    trip.musician == @approved.plan.order.musicians[turn]
      and trip.musician == @departures[turn].musician
      and identical(trip.flight, @departures[turn].flight)
  }
  claim every turn, departure in @departures {
    routine.is_as_planned(@approved.plan, turn, departure)
  }
  claim routine.is_unbroken(@approved.plan, @departures)
  claim no_cushion_is_shared(@trips) and nobody_is_unseated(@trips)
  claim each_ends_at_its_first_touch(@trips, @cushions) and only_a_taken_cushion_bumps(@trips)

spec fn no_cushion_is_shared(trips: [Trip]) -> Bool {
  every i, one in trips {
    every j, other in trips {
      i == j or not one.is_seated() or one.outcome != other.outcome
    }
  }
}

// Nobody loses a cushion to someone who reached it later.
spec fn nobody_is_unseated(trips: [Trip]) -> Bool {
  every sitter in trips {
    if sitter.outcome is :seated(cushion) {
      every rival in trips {
        rival.outcome != :bumped(cushion) or sitter.touched <= rival.touched
      }
    }
  }
}

// A trip's outcome is about the first thing that its flight meets.
spec fn each_ends_at_its_first_touch(trips: [Trip], cushions: [Vector]) -> Bool {
  every trip in trips {
    touch = Touch { time: trip.touched, target: trip.outcome.target() }
    bandstand.is_first_touch(trip.flight, cushions, touch)
  }
}

// Whoever comes down on an empty cushion is seated.
spec fn only_a_taken_cushion_bumps(trips: [Trip]) -> Bool {
  every trip in trips {
    if trip.outcome is :bumped(cushion) {
      any sitter in trips {
        sitter.outcome == :seated(cushion) and sitter.touched <= trip.touched
      }
    }
  }
}

pub fn Performance.new(approved: Approved, cushions: [Vector]) -> Performance {
  departures = routine.departures(approved.plan)
  Performance { approved, cushions, trips: follow(departures, cushions), departures }
}

// Follows each departure to its end.
pub fn follow(departures: [Departure], cushions: [Vector]) -> List<Trip> {
  claim no_cushion_is_shared(result) and nobody_is_unseated(result)
  claim each_ends_at_its_first_touch(result, cushions)
  claim only_a_taken_cushion_bumps(result)

  touches = departures.map(departure => bandstand.first_touch(departure.flight, cushions))
  trips = List.filled_by(departures.size, turn => Trip {
    musician: departures[turn].musician,
    flight: departures[turn].flight,
    touched: touches[turn].time,
    outcome: bandstand.outcome(touches, turn),
  })

  // Whoever bounces has lost a race, and its winner is the sitter.
  prove every trip in trips {
    if trip.outcome is :bumped(cushion) {
      bandstand.winner(touches, cushion) is some(turn) and trips[turn].outcome == :seated(cushion)
    }
  }

  trips
}

pub fn Performance.plan(self) -> Plan { @approved.plan }

// How many have left the pole by a time.
pub fn Performance.gone_at(self, time: F64) -> Int {
  claim 0 <= result <= band_size

  // Those on the pole are just those whom the lean counts as aboard.
  claim every trip in @trips {
    (trip.place_at(time) == :on_pole) == @approved.plan.is_aboard(trip.musician, result)
  }

  gone = @trips.count(trip => not trip.is_on_pole(time))
  proof @first_turns_leave_first(time, gone)
  proof @everyone_flies_and_lands()
  gone
}

// At every moment, she can hold those who are on the pole, and they circle their own balance point.
pub proof fn Performance.is_always_balanced(self, time: F64) {
  claim balance.lean(@plan(), @gone_at(time)).abs() <= balance.limit(@plan().spin)
  claim identical(@pole_at(time).offset, pole.balance_point(@plan(), @gone_at(time)))

  @first_turns_leave_first(time, @gone_at(time))
  routine.departures_are_in_order(@approved.plan, @departures)
  gone = @gone_at(time)
  if gone < band_size {
    prove identical(@departures[gone].whirl.start.offset, pole.balance_point(@plan(), gone))
  }
}

// Until they meet something, a flyer is wherever their seat's velocity and gravity have taken them.
pub proof fn Performance.flyer_keeps_to_flight(self, turn: Slot, time: F64) {
  spec trip = @trips[turn]
  claim if trip.flight.since <= time <= trip.touched {
    identical(trip.position_at(time), trip.flight.position_at(time))
  }

  @flies_and_lands(turn)
}

// Whoever is seated comes to rest on top of that cushion, and stays there.
pub proof fn Performance.sitter_stays_on_cushion(self, turn: Slot, time: F64) {
  spec trip = @trips[turn]
  claim if trip.outcome is :seated(cushion) and time >= trip.touched {
    @cushions.get(cushion) is some(top)
      and (trip.position_at(time).x - top.x).abs() <= bandstand.cushion_reach
      and if 0.0 <= top.y <= 15.0 { (trip.position_at(time).y - top.y).abs() <= 1e-6 }
  }

  @flies_and_lands(turn)
  prove routine.is_as_planned(@approved.plan, turn, @departures[turn])
}

pub fn Performance.pole_at(self, time: F64) -> Pole {
  // Right up to each release, the pole that's shown is the one whose seat the flight starts from.
  claim every departure in @departures {
    if departure.whirl.since <= time < departure.flight.since {
      identical(result, departure.whirl.pole_at(time))
    }
  }

  proof routine.departures_are_in_order(@approved.plan, @departures)
  if time < @departures[0].whirl.since { return routine.wind_up(@approved.plan).pole_at(time) }
  match @departures.first_where(departure => time < departure.flight.since) {
    some(next) => next.whirl.pole_at(time)
    none => routine.winding_down(@approved.plan, @departures[band_size - 1], time)
  }
}

pub fn Performance.last_landing(self) -> F64 {
  // Everyone is on the pole at the start, in flight as they let go, and landed by the end.
  claim every trip in @trips {
    trip.place_at(0.0) == :on_pole
      and trip.place_at(trip.flight.since) == :in_flight
      and trip.place_at(result) == :landed
  }

  claim 0.0 < result <= 340.0 and any trip in @trips { result == trip.landing_time() }

  proof @everyone_flies_and_lands()
  @trips.map(trip => trip.landing_time()).max() else panic("there are six trips")
}

pub fn Performance.misses(self) -> List<Trip> {
  claim every trip in result { trip.flies_and_lands() }

  proof @everyone_flies_and_lands()
  @trips.filter(trip => not trip.is_seated())
}
