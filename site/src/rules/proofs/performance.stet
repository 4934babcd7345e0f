part of performance

proof fn Performance.everyone_flies_and_lands(self) {
  claim every trip in @trips { trip.flies_and_lands() }

  prove every turn, trip in @trips { trip.flies_and_lands() } by { @flies_and_lands(turn) }
}

proof fn Performance.flies_and_lands(self, turn: Slot) {
  claim @trips[turn].flies_and_lands()

  trip = @trips[turn]
  prove routine.is_as_planned(@approved.plan, turn, @departures[turn])
  touch = Touch { time: trip.touched, target: trip.outcome.target() }
  bandstand.touch_is_in_flight(trip.flight, @cushions, touch)
  trip.comes_down()
}

proof fn Performance.first_turns_leave_first(self, time: F64, gone: Int) {
  require gone == @trips.count(trip => not trip.is_on_pole(time))
  claim every turn, trip in @trips { trip.is_on_pole(time) == (turn >= gone) }
  claim every turn, trip in @trips { @approved.plan.order.slot_of(trip.musician) == turn }

  routine.departures_are_in_order(@approved.plan, @departures)
  leavers_come_first(@trips, time)
  prove every turn, trip in @trips { @approved.plan.order.slot_of(trip.musician) == turn } by {
    @approved.plan.order.has_one_slot_each(turn)
  }
}

proof fn leavers_come_first(trips: [Trip], time: F64) {
  require every turn in 1..trips.size { trips[turn - 1].flight.since < trips[turn].flight.since }
  claim every turn, trip in trips {
    trip.is_on_pole(time) == (turn >= trips.count(it => not it.is_on_pole(time)))
  }

  if trips.size > 0 { leavers_come_first(trips[..trips.size - 1], time) }
}
