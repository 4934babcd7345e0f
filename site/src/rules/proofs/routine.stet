part of routine

// The pole's angle is a float, which strays a little from the whole degrees at each turn.
spec fn is_in_step(angle: F64, whole: Int, turn: Int) -> Bool {
  require 0 <= whole < 3000 and 0 <= turn <= band_size

  (angle - F64(whole)).abs() <= 1e-7 * F64(turn)
}

proof fn errors_add_up(from: F64, to: F64, whole: Int, wait: Int, turn: Int) {
  require 1 <= whole <= 2500 and 1 <= wait <= 360 and 0 <= turn < band_size
  require is_in_step(from, whole, turn)
  require if 0.0 <= from <= 3000.0 { (to - from - F64(wait)).abs() <= 1e-8 }
  claim is_in_step(to, whole + wait, turn + 1)
  claim (to - F64(whole + wait)).abs() <= 1e-6 and 0.5 < to - from < 360.5
}

proof fn waits_add_up(departure: Departure, turn: Slot) {
  require 0.0 < departure.whirl.since <= 30.0 + 40.0 * F64(turn)
  require departure.whirl.since < departure.flight.since <= departure.whirl.since + 37.0
  claim is_timely(departure) and 0.0 < departure.flight.since <= 30.0 + 40.0 * F64(turn + 1)
}

proof fn reaches_mark(plan: Plan, departure: Departure, whole: Int) {
  require 0 <= whole < 3000 and (departure.pole().degrees - F64(whole)).abs() <= 1e-6
  require 0.5 < departure.pole().degrees - departure.whirl.start.degrees < 360.5
  require points_at_mark(plan, departure.musician, whole)
  claim is_at_mark(plan, departure)
}

// Each whirl is over before any later one begins.
pub proof fn departures_are_in_order(plan: Plan, chain: [Departure]) {
  require chain.size == band_size and is_unbroken(plan, chain)
  require every turn, departure in chain { is_as_planned(plan, turn, departure) }
  claim every departure in chain { 0.0 < departure.whirl.since < departure.flight.since }
  claim every later in 0..band_size {
    every earlier in 0..later { chain[earlier].flight.since <= chain[later].whirl.since }
  }
}
