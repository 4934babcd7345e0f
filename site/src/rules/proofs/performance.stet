part of performance

pub proof fn Performance.everyone_flies_and_lands(self) {
  claim every trip in @trips { trip.landing_time() returns _ }
  claim every trip in @trips { 0.0 < trip.flight.since < trip.landing_time() <= 340.0 }

  prove every turn, trip in @trips {
    trip.landing_time() returns _ and 0.0 < trip.flight.since < trip.landing_time() <= 340.0
  } by {
    @flies_and_lands(turn)
  }
}

proof fn Performance.flies_and_lands(self, turn: Slot) {
  claim @trips[turn].landing_time() returns _
  claim 0.0 < @trips[turn].flight.since < @trips[turn].landing_time() <= 340.0

  trip = @trips[turn]
  prove routine.is_as_planned(@approved.plan, turn, @departures[turn])
  touch = Touch { time: trip.touched, target: trip.outcome.target() }
  bandstand.touch_is_in_flight(trip.flight, @cushions, touch)
  trip.comes_down()
}
